.damp, .mud, .shallows, .foam, .grass, .wavelet {
  fill: none;
  stroke-linecap: round;
  stroke-linejoin: round;
}

.damp { stroke: var(--meadow); stroke-width: 190; opacity: 0.3 }
.mud { stroke: var(--mud); stroke-width: 24 }
.water { fill: var(--water); fill-rule: evenodd }
.shallows { stroke: var(--shallows); stroke-width: 76; clip-path: url(#water-edge) }
.foam { stroke: white; stroke-width: 4; opacity: 0.7 }
.grass { stroke: var(--grass); stroke-width: 4; opacity: 0.6 }
.wavelet { stroke: white; stroke-width: 4; opacity: 0.3 }

.peg { fill: var(--peg) }
.peg.sunken { fill: white; opacity: 0.3; r: 4px }

.ruler {
  fill: var(--foreground);
  opacity: 0.68;
  font-size: 25px;
  font-weight: 600;
  text-anchor: middle;
  dominant-baseline: central;
}

.rock path { stroke-linejoin: round; stroke-width: 4 }
.rock-shadow { fill: rgb(40 20 0 / 0.22) }
.rock-side { fill: #7d7671; stroke: #4c4542 }
.rock-top { fill: #aaa39b; stroke: #aaa39b }

.muzzle .halo { fill: white; opacity: 0.25 }
.muzzle .ear, .muzzle .face { stroke: var(--outline); stroke-width: 3.5; stroke-linejoin: round }
.muzzle .ear { fill: var(--coat) }
.muzzle .face { fill: #ffe3a3 }
.muzzle { transition: scale 0.15s }
.muzzle.selected { scale: 1.12 }
.muzzle.selected .face { fill: white }
.muzzle.selected .halo { fill: var(--aim); opacity: 0.85 }
.muzzle .horn { stroke: var(--patch); stroke-width: 7 }
.muzzle .horn-tip { fill: var(--outline) }

.muzzle text {
  fill: #3d200d;
  font-size: 48px;
  font-weight: 800;
  text-anchor: middle;
  dominant-baseline: central;
}

.muzzle text.long { font-size: 35px; letter-spacing: -1px }
.muzzle text.longest { font-size: 29px }

@media (max-width: 520px) {
  .ruler { font-size: 34px }
}
