.status-card, .notebook {
  padding: 14px 16px;
  border-radius: 16px;
  background: var(--paper);
  box-shadow: 0 8px 24px -14px rgb(70 30 10 / 0.5);
}

/* Its height is set, so that the tools below don't jump as the words change. */
.status-card { flex: none; min-height: 7rem; outline: none }
.status-card header { display: flex; align-items: center; justify-content: space-between; gap: 8px; min-height: 2rem }
.status-card h2 { margin: 0; font-size: 1.3rem; white-space: nowrap }
.status-card p { margin: 6px 0 0 }
.complaint { color: var(--complaint); font-weight: 600 }

.drops { display: flex; gap: 2px; min-width: 0 }
.drops svg { flex: 0 1 auto; width: 13px; min-width: 0; fill: none; stroke: var(--muted-foreground); stroke-width: 1.2 }
.drops .full { fill: #3aa6c9; stroke: #3aa6c9 }

.tools { display: grid; grid-template-columns: repeat(5, 1fr); gap: 6px }

.tools button {
  flex-direction: column;
  gap: 2px;
  min-width: 0;
  height: auto;
  padding: 8px 0 6px;
  border: 0;
  border-radius: 12px;
  background: var(--paper);
  font-size: 0.8rem;
}

.tools button:hover:enabled { box-shadow: inset 0 0 0 2px var(--aim) }
.tools button[aria-pressed=true] { background: var(--aim); color: var(--background) }

.notebook { display: grid; gap: 14px; min-height: 0; overflow-y: auto; font-size: 0.92rem }
