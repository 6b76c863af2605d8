.target { fill: transparent; cursor: pointer; outline: none }
.target:focus-visible { stroke: var(--aim); stroke-width: 5 }
