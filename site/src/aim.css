.reach { stroke: var(--aim); stroke-width: 6; stroke-linecap: round }
.compass { fill: none; stroke: var(--aim); stroke-width: 3; stroke-dasharray: 3 12; stroke-linecap: round }
.twin { fill: rgb(255 255 255 / 0.35); stroke: var(--aim); stroke-width: 5 }
.first-hoof, .next-hoof { fill: var(--aim); stroke: white; stroke-width: 4 }
.next-hoof { opacity: 0.6 }

.trial { --verdict: #b3362b }
.trial.fits { --verdict: #21753d }
.trial rect { fill: var(--verdict) }

.trial polygon {
  fill: var(--verdict);
  fill-opacity: 0.2;
  stroke: var(--verdict);
  stroke-width: 6;
  stroke-linejoin: round;
}

.trial text {
  fill: white;
  font-size: 27px;
  font-weight: 700;
  text-anchor: middle;
  dominant-baseline: central;
}
