p { margin: 0; font-size: 0.8rem }

ul {
  display: grid;
  grid-template-columns: repeat(auto-fill, minmax(4.4rem, 1fr));
  gap: 6px;
  margin: 8px 0 0;
  padding: 0;
  list-style: none;
}

li { margin: 0; text-align: center }
li small { display: block; font-size: 0.68rem; line-height: 1.2; color: var(--muted-foreground) }
