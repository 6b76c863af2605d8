.giraffe { transition: opacity 0.2s }
.faint { opacity: 0.45 }

.ground {
  fill: var(--ground-tint, rgb(255 196 70 / 0.42));
  stroke: var(--ground-edge, #b97a24);
  stroke-width: 4;
  stroke-linejoin: round;
  animation: appear 0.3s;
}

.animal {
  stroke-linecap: round;
  stroke-linejoin: round;
  animation: appear 0.3s;
}

.coat { fill: var(--coat) }
.patches { fill: var(--patch); stroke: var(--patch); stroke-linejoin: round; stroke-width: 1.5 }
.hide, .plain, .tag { stroke: var(--outline); stroke-width: 3 }
.hide { fill: url(#coat) }
.plain { fill: var(--coat) }
.tag { fill: #fff6df }
.limb-edge { stroke: var(--outline) }
.thigh { stroke: url(#coat) }
.shin { stroke: #fdeec6 }
.hoof { fill: var(--hoof); stroke: var(--outline); stroke-width: 2 }
.dark { fill: #3d200d }
.nose { fill: #c98d55 }
.blaze { fill: var(--patch) }
.horn { stroke: #8a4a18; stroke-width: 6 }
.mane { stroke: #6f3a14; stroke-width: 4.5 }

text {
  fill: #3d200d;
  font-size: 27px;
  font-weight: 800;
  text-anchor: middle;
  dominant-baseline: central;
}

text.long { font-size: 21px; letter-spacing: -1px }

/* A giraffe arrives with its head high, which from above looks large and near its shoulders. */
.neck { animation: stretch 1.1s 0.25s ease-in-out backwards }
.head { animation: lower 1.1s 0.25s ease-in-out backwards }
.tail { animation: swish 3.4s ease-in-out infinite alternate }

.ripple {
  fill: none;
  stroke: white;
  stroke-width: 5;
  opacity: 0;
  animation: ripple 3s 1.3s ease-out infinite;
}

.ripple.second { animation-delay: 2s }

@keyframes appear { from { opacity: 0 } }
@keyframes stretch { from { transform: scale(1.15, 0.3) } }
@keyframes lower { from { transform: translateY(calc(var(--raised) - 18px)) scale(1.35) } }
@keyframes swish { from { transform: rotate(-22deg) } to { transform: rotate(22deg) } }
@keyframes ripple { from { transform: scale(0.25); opacity: 0.9 } }

@media (prefers-reduced-motion: reduce) {
  .neck, .head, .tail, .ripple { animation: none }
}
