svg { display: block; width: 100%; max-width: 24rem; margin-inline: auto; border-radius: 12px; background: var(--sand) }
svg :global(*) { animation: none !important }
.pond { fill: var(--shallows); stroke: var(--mud); stroke-width: 10 }
.dot { fill: var(--peg) }
.tick { stroke: var(--aim); stroke-width: 6; stroke-linecap: round }
text { fill: var(--foreground); font-size: 30px; text-anchor: middle }
.sum { font-size: 36px; font-weight: 700 }

h2 { margin-bottom: 16px; outline: none }
h3 { margin-top: 16px }
p { margin-block: 10px 6px }
ul { margin: 0; padding-inline-start: 1.2em }
li { margin-block: 2px }

/* Only the help's words scroll, so its button has a strip of its own. */
.how-to-play[open] { display: flex; flex-direction: column; gap: 0; padding: 0 }
.words { padding: 24px 24px 12px; overflow-y: auto; overscroll-behavior: contain }
footer { flex: none; margin: 0; padding: 12px 24px; border-top: 1px solid var(--border) }
