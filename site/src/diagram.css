.diagram { display: block; width: 100% }
polygon { fill: #f6c86699; stroke: #c07d22; stroke-width: 10; stroke-linejoin: round }
circle { fill: var(--muted-foreground) }
.hoof { fill: var(--foreground) }
.tip { fill: #2b93a6 }
