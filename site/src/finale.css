.finale { display: grid; gap: 4px; padding-block: 6px; text-align: center; animation: rise 0.5s }
h2 { margin: 0; font: 700 1.7rem var(--font-heading) }
p { margin: 0 }
button { height: 2.75rem; font-size: 1rem }

blockquote {
  margin: 12px 0;
  padding: 14px 8px;
  border: 0;
  border-block: 1px solid var(--border);
  color: inherit;
  font: italic 1.1rem / 1.4 var(--font-heading);
}

.flock { opacity: 0; pointer-events: none; animation: cross 6s 0.6s linear }
.bird { fill: white; stroke: #b8b1a6; stroke-width: 1.5 }
.shadow { fill: rgb(0 0 0 / 0.13); translate: 34px 46px }
.wings { animation: flap 0.45s var(--beat) ease-in-out infinite alternate }

@keyframes rise { from { opacity: 0; translate: 0 8px } }
@keyframes flap { to { transform: scaleX(0.55) } }

@keyframes cross {
  from { opacity: 1; transform: translate(-200px, calc(var(--span) + 100px)) rotate(45deg) }
  to { opacity: 1; transform: translate(calc(var(--span) + 300px), -500px) rotate(45deg) }
}

@media (prefers-reduced-motion: reduce) {
  .finale, .flock, .wings { animation: none }
}
