.lines { --lead: oklch(var(--lead-lightness, 48%) 0.14 var(--hue)) }

.lines {
  fill: var(--lead);
  fill-opacity: 0.05;
  stroke: var(--lead);
  stroke-width: 3.5;
  stroke-dasharray: 14 8;
  stroke-linejoin: round;
  transition: opacity 0.15s;
}

.lines.selected { fill-opacity: 0.1; stroke-width: 5 }
.lines.aside { opacity: 0.45 }
.inspected { fill: var(--aim); fill-opacity: 0.3; stroke: var(--aim); stroke-width: 7; stroke-linejoin: round }

.mark-count circle { fill: oklch(45% 0.14 var(--hue)); stroke: white; stroke-width: 3 }

.mark-count text {
  fill: white;
  font-size: 23px;
  font-weight: 700;
  text-anchor: middle;
  dominant-baseline: central;
}

.marks { outline: none }
header { display: flex; flex-wrap: wrap; align-items: center; gap: 4px }
h3 { margin: 0 auto 0 0 }
p { margin: 6px 0 0; font-size: 0.8rem }

ul {
  display: grid;
  grid-template-columns: repeat(auto-fill, minmax(4.4rem, 1fr));
  gap: 9px 8px;
  margin: 12px 0 0;
  padding: 0;
  list-style: none;
}

li {
  position: relative;
  margin: 0;
  padding-bottom: 3px;
  border: 1px solid var(--border);
  border-radius: 10px;
  background: var(--tile);
  text-align: center;
}

li:hover, li.taken { border-color: var(--aim) }
li > button:first-child { display: block; width: 100%; padding: 4px 6px 0 }
li.out { background: none; border-style: dashed }
li.out > button:first-child { opacity: 0.35 }
small { display: block; font-size: 0.68rem; white-space: nowrap }

.cross {
  position: absolute;
  top: -6px;
  right: -5px;
  display: grid;
  place-items: center;
  width: 24px;
  height: 24px;
  border: 1px solid var(--border);
  border-radius: 50%;
  background: var(--paper);
  color: var(--muted-foreground);
}

.cross:hover { color: var(--destructive) }
