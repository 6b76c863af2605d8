/* Only the list scrolls, so the button has a strip of its own. */
.shared-list[open] { display: flex; flex-direction: column; gap: 0; padding: 0 }
.words { padding: 24px 24px 12px; overflow-y: auto; overscroll-behavior: contain; outline: none }
footer { flex: none; margin: 0; padding: 12px 24px; border-top: 1px solid var(--border) }

h2 { margin-bottom: 12px }
ol { display: grid; gap: 8px; margin: 0; padding: 0; list-style: none }
li { display: flex; align-items: center; gap: 8px; margin: 0 }
small { display: block }

.open {
  display: flex;
  flex: 1;
  align-items: center;
  justify-content: start;
  gap: 12px;
  min-width: 0;
  padding: 4px;
  border-radius: 12px;
  text-align: start;
  white-space: normal;
}

.open:hover, .open[aria-current] { box-shadow: inset 0 0 0 2px var(--aim) }
.tick { display: grid; flex: none; padding: 4px; border-radius: 50%; background: var(--coat); color: #3d200d }

.thumbnail { flex: none; width: 4.5rem; height: 4.5rem; border-radius: 8px; background: var(--sand); stroke-linecap: round }
.pegs { stroke: var(--peg); stroke-width: 0.16 }
.water { stroke: var(--water); stroke-width: 1.3 }
.rocks { stroke: #7d7671; stroke-width: 0.7 }
.muzzles { stroke: var(--coat); stroke-width: 0.75 }
