// Pegs, and the triangles between them. Everything here is in whole numbers, so nothing is rounded.
import json { Json }

// No bank has more pegs than this along a side.
pub const max_side = 16

pub type Coordinate = Int where 0 <= it < max_side

// x counts from the left, and y from the top.
pub data Peg is Json { x: Coordinate, y: Coordinate }

// A peg's name on the map, such as "C4".
pub fn Peg.name(self) -> Text { "{column_name(@x)}{@y + 1}" }

// A key that sorts pegs row by row from the top, and each row from the left.
pub fn Peg.reading_order(self) -> (Int, Int) { (@y, @x) }

pub fn column_name(x: Coordinate) -> Text { "{Char(u8(x) + 'A')}" }

pub fn squared_distance(a: Peg, b: Peg) -> Int {
  (a.x - b.x) * (a.x - b.x) + (a.y - b.y) * (a.y - b.y)
}

// Twice the area between three pegs. It's positive if they run clockwise on the screen, negative if
// they run the other way, and zero if they're in line.
pub fn turn(a: Peg, b: Peg, c: Peg) -> Int { (b.x - a.x) * (c.y - a.y) - (b.y - a.y) * (c.x - a.x) }

// The triangle that a giraffe covers. Its corners run clockwise, so each triangle on a muzzle can
// be written in only one way.
pub data Stance { muzzle: Peg, right: Peg, left: Peg } where turn(muzzle, right, left) > 0
Stance is Json

// Takes the hooves in either order. Returns none if the three pegs are in line.
pub fn Stance.joining(muzzle: Peg, one: Peg, other: Peg) -> Stance? {
  claim (result is none) == (turn(muzzle, one, other) == 0)
  claim if result is some(stance) {
    stance.muzzle == muzzle and stance.has_hoof(one) and stance.has_hoof(other)
  }

  if turn(muzzle, one, other) > 0 { return Stance { muzzle, right: one, left: other } }
  if turn(muzzle, other, one) > 0 { return Stance { muzzle, right: other, left: one } }
  none
}

// An area between pegs is always a whole number of half squares.
pub fn Stance.half_squares(self) -> Int { turn(@muzzle, @right, @left) }

// Whether the muzzle is equally far from both hooves.
pub fn Stance.is_even(self) -> Bool {
  squared_distance(@muzzle, @left) == squared_distance(@muzzle, @right)
}

pub fn Stance.has_hoof(self, peg: Peg) -> Bool { @left == peg or @right == peg }

pub fn Stance.shares_hoof(self, other: Stance) -> Bool {
  @has_hoof(other.left) or @has_hoof(other.right)
}

// A peg on an edge or at a corner counts as covered.
pub fn Stance.covers(self, peg: Peg) -> Bool {
  turn(@muzzle, @right, peg) >= 0
    and turn(@right, @left, peg) >= 0
    and turn(@left, @muzzle, peg) >= 0
}

// Two triangles are apart just when a side of one has all of the other beyond it. Those that only
// touch don't overlap.
pub fn Stance.overlaps(self, other: Stance) -> Bool {
  not @has_side_against(other) and not other.has_side_against(self)
}

fn Stance.has_side_against(self, other: Stance) -> Bool {
  other.is_beyond(@muzzle, @right)
    or other.is_beyond(@right, @left)
    or other.is_beyond(@left, @muzzle)
}

fn Stance.is_beyond(self, from: Peg, to: Peg) -> Bool {
  turn(from, to, @muzzle) <= 0 and turn(from, to, @right) <= 0 and turn(from, to, @left) <= 0
}

// Whether two giraffes can't stand like this at the same time.
pub fn Stance.clashes(self, other: Stance) -> Bool { @shares_hoof(other) or @overlaps(other) }

// A triangle is made of the weighted averages of its corners. A weight of zero gives an edge.
spec data Weights { muzzle: Int, right: Int, left: Int }

spec fn is_average(peg: Peg, stance: Stance, weights: Weights) -> Bool {
  (m, r, l) = (weights.muzzle, weights.right, weights.left)
  m >= 0
    and r >= 0
    and l >= 0
    and m + r + l > 0
    and (m + r + l) * peg.x == m * stance.muzzle.x + r * stance.right.x + l * stance.left.x
    and (m + r + l) * peg.y == m * stance.muzzle.y + r * stance.right.y + l * stance.left.y
}

// Whether a peg is inside a triangle, on an edge or at a corner.
pub spec fn is_under(peg: Peg, stance: Stance) -> Bool {
  any weights: Weights { is_average(peg, stance, weights) }
}

pub proof fn covers_what_is_under(stance: Stance, peg: Peg) {
  claim stance.covers(peg) == is_under(peg, stance)

  // Each corner's weight is the area that the peg makes with the other two.
  spec areas = Weights {
    muzzle: turn(stance.right, stance.left, peg),
    right: turn(stance.left, stance.muzzle, peg),
    left: turn(stance.muzzle, stance.right, peg),
  }

  prove if stance.covers(peg) { is_average(peg, stance, areas) }
  prove every weights: Weights {
    if is_average(peg, stance, weights) { stance.covers(peg) }
  } by {
    average_is_covered(stance, peg, weights)
  }
}

proof fn average_is_covered(stance: Stance, peg: Peg, weights: Weights) {
  claim if is_average(peg, stance, weights) { stance.covers(peg) }

  if is_average(peg, stance, weights) {
    average_keeps_side(stance, peg, weights, stance.muzzle, stance.right)
    average_keeps_side(stance, peg, weights, stance.right, stance.left)
    average_keeps_side(stance, peg, weights, stance.left, stance.muzzle)
  }
}

// If no corner is beyond a line, then nor is any average of them.
proof fn average_keeps_side(stance: Stance, peg: Peg, weights: Weights, from: Peg, to: Peg) {
  spec m = turn(from, to, stance.muzzle)
  spec r = turn(from, to, stance.right)
  spec l = turn(from, to, stance.left)

  require is_average(peg, stance, weights)

  claim if m >= 0 and r >= 0 and l >= 0 { turn(from, to, peg) >= 0 }

  average_keeps_sign(weights, m, r, l, turn(from, to, peg))
}

proof fn average_keeps_sign(weights: Weights, m: Int, r: Int, l: Int, average: Int) {
  spec total = weights.muzzle + weights.right + weights.left

  require weights.muzzle >= 0 and weights.right >= 0 and weights.left >= 0 and total > 0
  require total * average == weights.muzzle * m + weights.right * r + weights.left * l

  claim if m >= 0 and r >= 0 and l >= 0 { average >= 0 }
}

// A spot is anywhere on the ground, between the pegs too. It's at (x / scale, y / scale).
pub data Spot { x: Int, y: Int, scale: Int } where scale > 0

spec fn side_of(from: Peg, to: Peg, spot: Spot) -> Int {
  (to.x - from.x) * (spot.y - from.y * spot.scale)
    - (to.y - from.y) * (spot.x - from.x * spot.scale)
}

pub spec fn is_inside(spot: Spot, stance: Stance) -> Bool {
  side_of(stance.muzzle, stance.right, spot) > 0
    and side_of(stance.right, stance.left, spot) > 0
    and side_of(stance.left, stance.muzzle, spot) > 0
}

// `overlaps` misses nothing: if any spot of ground is inside both triangles, it says so.
pub proof fn shared_ground_is_overlap(a: Stance, b: Stance, spot: Spot) {
  claim if is_inside(spot, a) and is_inside(spot, b) { a.overlaps(b) }

  // None of the six sides can separate the triangles, since the spot would then be beyond it.
  stays_beyond(b, a.muzzle, a.right, spot)
  stays_beyond(b, a.right, a.left, spot)
  stays_beyond(b, a.left, a.muzzle, spot)

  // The same goes for the other triangle's three.
  stays_beyond(a, b.muzzle, b.right, spot)
  stays_beyond(a, b.right, b.left, spot)
  stays_beyond(a, b.left, b.muzzle, spot)
}

// If a triangle's corners are beyond a line, so is all of its inside, since each spot there is a
// weighted average of the corners.
proof fn stays_beyond(stance: Stance, from: Peg, to: Peg, spot: Spot) {
  claim if is_inside(spot, stance) and stance.is_beyond(from, to) { side_of(from, to, spot) <= 0 }

  prove side_of(from, to, spot) * stance.half_squares()
    == side_of(stance.right, stance.left, spot) * turn(from, to, stance.muzzle)
      + side_of(stance.left, stance.muzzle, spot) * turn(from, to, stance.right)
      + side_of(stance.muzzle, stance.right, spot) * turn(from, to, stance.left)
}
