nav { display: flex; align-items: center; gap: 8px }
.place { padding-inline: 6px; line-height: 1.1; text-align: center }
.numbers { display: grid; grid-template-columns: repeat(6, 1fr); gap: 6px; margin-block: 14px }
.numbers button { position: relative; min-width: 0; height: 3rem; padding: 0; font-size: 1.05rem }
.numbers :global(svg) { position: absolute; top: 3px; right: 3px; width: 12px; height: 12px }
.numbers .stage-solved { background: var(--coat); color: #3d200d }
.numbers [aria-current] { box-shadow: 0 0 0 2px var(--aim) }

@media (max-width: 480px), (max-height: 32.25rem) {
  .segmented { flex: 1 }
  .segmented button { flex: 1; padding-inline: 6px }
  .segmented :global(svg) { display: none }
}
