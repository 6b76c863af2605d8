import ./logic
import ./samples { each_puzzle_id }
import ./setter
import ./sketches { peg, stance }

expect Peg { x: 2, y: 3 }.name() == "C4"
expect Stance.joining(peg("A1"), peg("B2"), peg("D4")) is none
expect stance("C1 B4 D4") == stance("C1 D4 B4")

test "areas and lengths are exact, for tilted stances too" {
  expect stance("C1 B4 D4").half_squares() == 6 and stance("C1 B4 D4").is_even()
  expect stance("A1 D2 B4").half_squares() == 8 and stance("A1 D2 B4").is_even()

  // Five pegs along is just as far as four along and three down.
  expect stance("A1 F1 E4").half_squares() == 15 and stance("A1 F1 E4").is_even()

  // These sides are 7.07 and 7 long.
  expect not stance("A1 F6 H1").is_even()
}

test "a triangle covers its inside, its edges and its corners" {
  wide = stance("C1 A3 E3")
  expect wide.covers(peg(each("C2", "B2", "D2", "C3", "A3", "C1")))
  expect not wide.covers(peg(each("B1", "A2", "E2", "C4", "F3")))
}

test "triangles may touch, but not cross, nest or share a hoof" {
  wide = stance("C1 A3 E3")
  expect not wide.clashes(stance("F1 D2 G3"))
  expect not wide.clashes(stance("C6 B3 D3"))
  expect wide.overlaps(stance("C4 A2 E2"))
  expect wide.overlaps(stance("C2 B3 D3"))
  expect wide.clashes(stance("G1 E3 I3")) and not wide.overlaps(stance("G1 E3 I3"))
}

// Cuts one triangle down by each side of the other, and measures what's left.
fn shared_area(a: Stance, b: Stance) -> F64 {
  var shape: List<(F64, F64)> = [a.muzzle, a.right, a.left].map(p => (F64(p.x), F64(p.y)))
  for (from, to) in [(b.muzzle, b.right), (b.right, b.left), (b.left, b.muzzle)] {
    depths = shape.map(
      ((x, y)) => F64(to.x - from.x) * (y - F64(from.y)) - F64(to.y - from.y) * (x - F64(from.x))
    )
    var kept = List<(F64, F64)>()
    for i, (x, y) in shape {
      next = (i + 1) % shape.size
      if depths[i] >= 0.0 { kept.push((x, y)) }
      if depths[i] * depths[next] < 0.0 {
        part = depths[i] / (depths[i] - depths[next])
        kept.push((x + (shape[next].0 - x) * part, y + (shape[next].1 - y) * part))
      }
    }

    shape = kept
  }

  var total = 0.0
  for i, (x, y) in shape {
    (next_x, next_y) = shape[(i + 1) % shape.size]
    total += (x * next_y - y * next_x) / 2.0
  }

  total
}

test "on a small bank, every pair of triangles overlaps just when they share some area" {
  var pegs = List<Peg>(), all = List<Stance>()
  for i in 0..12 { pegs.push(Peg { x: i % 4, y: i / 4 }) }
  for i, a in pegs {
    for j in 0..i {
      for c in pegs[..j] {
        if Stance.joining(a, pegs[j], c) is some(found) { all.push(found) }
      }
    }
  }

  expect all.size == 200
  for a in all {
    for b in all { expect a.overlaps(b) == (shared_area(a, b) > 0.000001) }
  }
}

test "on the largest bank, any two triangles overlap just when they share some area" (
  a: Stance,
  b: Stance,
) {
  expect a.overlaps(b) == (shared_area(a, b) > 0.000000001)
}

// The proofs take `clashes` on trust when it refuses a pair, so a puzzle's one solution rests on
// this. These are all the pairs that a player can bring together.
test "in every puzzle, two giraffes clash just when they share a hoof or some area" {
  id = each_puzzle_id()
  stances = logic.options_on(setter.set(id).bank).flat_map(it => it)
  for a in stances {
    for b in stances {
      hooves = Set.of([a.left, a.right, b.left, b.right])
      expect a.clashes(b) == (hooves.size < 4 or shared_area(a, b) > 0.000000001)
    }
  }
}
