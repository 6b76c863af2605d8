polygon { stroke-width: 6; stroke-linejoin: round }
.crowded { fill: var(--aim); fill-opacity: 0.16; stroke: var(--aim) }
.crowding { fill: #d8432f; fill-opacity: 0.35; stroke: #d8432f }
