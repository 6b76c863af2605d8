// The pegs that a quick pointer skips, between one place where it's seen and the next.
import ./geometry { Peg, max_side }
import ./point { step }

pub type Offset = Int where 0 <= it < max_side * step

// It's in the drawing's units, from the top left corner of the first peg's square.
pub data Place { x: Offset, y: Offset }

// Whether the peg's square has the point of a straight move that divides it as `done` to `left`.
spec fn is_met_at(peg: Peg, from: Place, to: Place, done: Int, left: Int) -> Bool {
  size = step * (done + left)
  done >= 0
    and left >= 0
    and peg.x * size <= from.x * left + to.x * done < (peg.x + 1) * size
    and peg.y * size <= from.y * left + to.y * done < (peg.y + 1) * size
}

// A straight move passes one peg in each column whose middle it crosses, or each row if it's steep.
pub fn pegs_passed(from: Place, to: Place) -> List<Peg> {
  claim every peg in result {
    any done: Int {
      any left: Int { is_met_at(peg, from, to, done, left) }
    }
  }

  var pegs = List<Peg>()
  if from == to { return pegs }
  is_steep = (to.y - from.y).abs() > (to.x - from.x).abs()
  (start, end) = if is_steep { (from.y, to.y) } else { (from.x, to.x) }
  for i in 0..max_side {
    middle = i * step + step / 2
    if min(start, end) <= middle <= max(start, end) {
      pegs.push(peg_along(from, to, (middle - start).abs(), (end - middle).abs()))
    }
  }

  pegs
}

fn peg_along(from: Place, to: Place, done: Offset, left: Offset) -> Peg {
  require done + left > 0
  claim is_met_at(result, from, to, done, left)

  size = step * (done + left)
  Peg { x: (from.x * left + to.x * done) / size, y: (from.y * left + to.y * done) / size }
}
