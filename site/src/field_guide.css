h3 small { font: 400 0.8rem var(--font-sans); letter-spacing: 0 }

ul {
  display: grid;
  grid-template-columns: repeat(auto-fill, minmax(4.6rem, 1fr));
  gap: 6px;
  margin: 4px 0 0;
  padding: 0;
  list-style: none;
}

li { margin: 0; text-align: center }
li small { display: block; font-size: 0.68rem; line-height: 1.2; color: var(--muted-foreground) }
