// Positions in the drawing. These are only for show: no rule depends on them.
import ./geometry { Peg, Stance }

// The distance from one peg to the next, in the drawing's units.
pub const step = 100

pub data Point { x: F64, y: F64 }

pub fn Point.of_peg(peg: Peg) -> Point { Point { x: F64(peg.x * step), y: F64(peg.y * step) } }

pub fn Point.toward(self, other: Point, part: F64) -> Point {
  Point { x: @x + (other.x - @x) * part, y: @y + (other.y - @y) * part }
}

pub fn Point.distance(self, other: Point) -> F64 { (other.x - @x).hypot(other.y - @y) }

pub fn Point.text(self) -> Text { "{@x.to_fixed(1)},{@y.to_fixed(1)}" }

// The SVG transform that moves a drawing onto a peg.
pub fn at(peg: Peg) -> Text { "translate({peg.x * step} {peg.y * step})" }

// A stance's corners, as an SVG polygon takes them.
pub fn corners(stance: Stance) -> Text {
  [stance.muzzle, stance.left, stance.right].map(peg => "{peg.x * step},{peg.y * step}").join(" ")
}
