.drops { display: flex; gap: 2px; min-width: 0 }
.drops svg { flex: 0 1 auto; width: 13px; min-width: 0; fill: none; stroke: var(--muted-foreground); stroke-width: 1.2 }
.drops .full { fill: #3aa6c9; stroke: #3aa6c9 }

/* Its label is the longest, and on the narrowest phones takes two lines. */
.tools .ones { grid-column: span 2; padding-inline: 4px; white-space: normal }
