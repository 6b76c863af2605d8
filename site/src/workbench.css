/* There's room for two lines, so that the tools don't jump as the verdict changes. */
.status-card { min-height: 7.25rem }
.status-card header { min-height: 2.6rem }
.status-card .verdict { font-size: 1.05rem; line-height: 1.2; white-space: normal }
.status-card p { overflow-wrap: anywhere }
.verdict.ready { color: #21753d }
.sharing { display: flex; gap: 6px }

.tools.for-draft { grid-template-columns: repeat(4, 1fr) }
.place-rocks { grid-column: span 2 }
.notebook { gap: 6px }
.notebook :is(p, ul, li) { margin: 0 }

label {
  justify-items: center;
  gap: 0;
  margin: 0;
  padding: 3px 0 5px;
  border-radius: 12px;
  background: var(--paper);
  font-size: 0.8rem;
}

select { width: 4rem; height: 1.6rem; min-height: 0; padding-block: 0 }

/* The browser's own list keeps the keys that are typed in it from the page. A phone keeps its own. */
@media not (pointer: coarse) {
  select, select::picker(select) { appearance: base-select; align-items: center }
  select::picker-icon { display: none }
  select::picker(select) { border: 1px solid var(--border); border-radius: var(--radius); background: var(--tile) }
  option { outline-offset: -2px; border-radius: var(--radius) }
}
