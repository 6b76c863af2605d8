// A small picture of a triangle among its own pegs, so that they can be counted.
import ./geometry { Peg, Stance }
import ./point { at, corners, step }

pub view Diagram(stance: Stance) {
  xs = [stance.muzzle.x, stance.left.x, stance.right.x].sorted()
  ys = [stance.muzzle.y, stance.left.y, stance.right.y].sorted()

  // Small triangles are all drawn to one scale, and larger ones shrink to fit.
  size = (max(4, max(xs[2] - xs[0], ys[2] - ys[0])) + 1) * step
  left = ((xs[0] + xs[2]) * step - size) / 2
  top = ((ys[0] + ys[2]) * step - size) / 2

  <svg class="diagram" viewBox="{left} {top} {size} {size}" aria-hidden="true">
    <polygon points={corners(stance)}/>
    for y in ys[0]..=ys[2] {
      for x in xs[0]..=xs[2] { <circle r="11" transform={at(Peg { x, y })}/> }
    }
    <circle class="hoof" r="21" transform={at(stance.left)}/>
    <circle class="hoof" r="21" transform={at(stance.right)}/>
    <circle class="tip" r="29" transform={at(stance.muzzle)}/>
  </svg>
}
