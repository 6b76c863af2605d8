// The field guide: the different triangles that have a given area.
import ./bank { Side }
import ./geometry { Peg, Stance }

// One stance of each shape that fits on a bank of this side. The rest are these turned or flipped.
// The upright ones come first.
pub fn with_area(half_squares: Int, side: Side) -> List<Stance> {
  var found = List<Stance>()
  for across in 0..2 * side {
    for down in max(across, 1)..2 * side {
      found.push(shape_along(across, down, half_squares, side) else continue)
    }
  }

  found
}

// If (across, down) is the sum of the two steps from the muzzle to its hooves, then the line
// between the hooves is square to it, and the area fixes that line's length.
fn shape_along(across: Int, down: Int, half_squares: Int, side: Side) -> Stance? {
  square = across * across + down * down
  (gap_x, gap_y) = (2 * half_squares * down / square, -2 * half_squares * across / square)
  xs = [0, (across + gap_x) / 2, (across - gap_x) / 2]
  ys = [0, (down + gap_y) / 2, (down - gap_y) / 2]
  (left, top) = (min(0, min(xs[1], xs[2])), min(0, min(ys[1], ys[2])))
  if xs.any(x => x - left >= side) or ys.any(y => y - top >= side) { return none }
  pegs = List.filled_by(3, i => Peg { x: xs[i] - left, y: ys[i] - top })
  stance = try Stance.joining(pegs[0], pegs[1], pegs[2])

  // If a division above wasn't exact, the hooves belong between pegs, and there's no such shape.
  is_exact = xs[1] + xs[2] == across and ys[1] + ys[2] == down
  if is_exact and stance.is_even() and stance.half_squares() == half_squares {
    stance
  } else {
    none
  }
}

// The lines under a shape in the guide. Two shapes can have the same strides, but not the same gap
// between their hooves too.
pub fn caption(stance: Stance) -> List<Text> {
  strides(stance) + ["{stride(stance.left, stance.right)} apart"]
}

// How to count from the muzzle to a hoof, such as "3 by 1". Both are given if they differ.
fn strides(stance: Stance) -> List<Text> {
  (left, right) = (stride(stance.muzzle, stance.left), stride(stance.muzzle, stance.right))
  if left == right { [left] } else { [left, right] }
}

fn stride(from: Peg, to: Peg) -> Text {
  (across, down) = ((to.x - from.x).abs(), (to.y - from.y).abs())
  "{max(across, down)} by {min(across, down)}"
}
