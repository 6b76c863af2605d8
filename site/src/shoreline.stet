// Draws a smooth line between the wet pegs and the dry ones.
import ./bank { Bank }
import ./geometry { Peg }
import ./point { Point, step }

// Water at the edge of the bank runs on for this many steps, out of the picture.
const overflow = 3

// A step from a wet peg at (x, y) to a dry one, which the shore has to pass between.
data Crossing { x: Int, y: Int, dx: Int, dy: Int }

// The shore of each pool and island, as a closed line.
pub fn outlines(bank: Bank) -> List<List<Point>> {
  var seen = Set<Crossing>(), found = List<List<Point>>()
  for start in crossings(bank) {
    var ring = List<Crossing>(), crossing = start
    while not seen.has(crossing) {
      seen.add(crossing)
      ring.push(crossing)
      crossing = next_along_shore(bank, crossing)
    }

    if not ring.is_empty() { found.push(rounded(rounded(rounded(relaxed(ring))))) }
  }

  found
}

pub fn path(bank: Bank) -> Text {
  outlines(bank).map(ring => "M{ring.map(it => it.text()).join(" ")}Z").join("")
}

fn is_wet(bank: Bank, x: Int, y: Int) -> Bool {
  last = bank.side - 1
  -overflow <= min(x, y)
    and max(x, y) <= last + overflow
    and bank.water.has(Peg { x: x.clamp(0, last), y: y.clamp(0, last) })
}

fn crossings(bank: Bank) -> List<Crossing> {
  var found = List<Crossing>()
  for y in -overflow..bank.side + overflow {
    for x in -overflow..bank.side + overflow {
      // Every closed shore has some stretch that faces up the page.
      if is_wet(bank, x, y) and not is_wet(bank, x, y - 1) {
        found.push(Crossing { x, y, dx: 0, dy: -1 })
      }
    }
  }

  found
}

// Walks on with the water to the right: round a point, straight ahead or into a bay.
fn next_along_shore(bank: Bank, from: Crossing) -> Crossing {
  (x, y) = (from.x - from.dy, from.y + from.dx)
  if not is_wet(bank, x, y) { return Crossing { ..from, dx: -from.dy, dy: from.dx } }
  if not is_wet(bank, x + from.dx, y + from.dy) { return Crossing { ..from, x, y } }
  Crossing { x: x + from.dx, y: y + from.dy, dx: from.dy, dy: -from.dx }
}

// Takes the stair steps out of a shore. Each point slides toward its neighbors, give or take a
// ripple, but stays well between its own two pegs.
fn relaxed(ring: [Crossing]) -> List<Point> {
  // That would shrink a pool of one peg until a muzzle hid it. Rounding draws this one back from
  // the dry pegs, to about two thirds of a step.
  if ring.all(it => (it.x, it.y) == (ring[0].x, ring[0].y)) {
    return ring.map(crossing => crossing.point(0.94))
  }

  var points = ring.map(crossing => crossing.point(0.5))
  for _ in 0..4 {
    for i, crossing in ring {
      aim = points[(i + ring.size - 1) % ring.size].toward(points[(i + 1) % ring.size], 0.5)
      wet = crossing.point(0.0)
      reach = (aim.x - wet.x) * F64(crossing.dx) + (aim.y - wet.y) * F64(crossing.dy)
      ripple = 0.085 * (1.9 * F64(i)).sin()
      points[i] = crossing.point((reach / F64(step) + ripple).clamp(0.47, 0.74))
    }
  }

  points
}

fn Crossing.point(self, part: F64) -> Point {
  Point { x: (F64(@x) + F64(@dx) * part) * F64(step), y: (F64(@y) + F64(@dy) * part) * F64(step) }
}

// Cuts each corner off, which is Chaikin's method.
fn rounded(points: [Point]) -> List<Point> {
  var cut = List<Point>()
  for i, here in points {
    next = points[(i + 1) % points.size]
    cut.extend([here.toward(next, 0.25), here.toward(next, 0.75)])
  }

  cut
}
