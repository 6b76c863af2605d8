// The ground that a puzzle is played on, and the stances that it allows each giraffe.
import ./geometry { Peg, Stance, max_side, squared_distance, turn }

pub type Side = Int where 1 <= it <= max_side

// A giraffe's muzzle, and the area that its triangle has to cover.
pub data Clue { muzzle: Peg, half_squares: Int }

// A square of pegs. A giraffe is known by the position of its clue.
pub data Bank { side: Side, water: List<Peg>, rocks: List<Peg> = [], clues: List<Clue> = [] }

pub fn Bank.is_dry(self, peg: Peg) -> Bool {
  peg.x < @side and peg.y < @side and not @water.has(peg)
}

pub fn Bank.giraffe_at(self, peg: Peg) -> Size? { @clues.find_where(clue => clue.muzzle == peg) }

// Whether a stance would do if there were no rocks, and no other giraffe was standing.
pub fn Bank.suits(self, clue: Clue, stance: Stance) -> Bool {
  stance.muzzle == clue.muzzle
    and stance.is_even()
    and stance.half_squares() == clue.half_squares
    and @is_dry(stance.left)
    and @is_dry(stance.right)
    and @clues.all(other => other.muzzle == clue.muzzle or not stance.covers(other.muzzle))
}

// Whether a stance would do if no other giraffe was standing.
pub fn Bank.allows(self, clue: Clue, stance: Stance) -> Bool {
  @suits(clue, stance) and not @rocks.any(rock => stance.covers(rock))
}

// Why a bank doesn't allow a stance.
pub type Fault =
  | wrong_muzzle
  | wet_hoof(Peg)
  | uneven(nearer: Peg, farther: Peg)
  | wrong_area(found: Int, needed: Int)
  | covers_rock(Peg)
  | covers_muzzle(Peg)

pub fn Bank.fault_in(self, clue: Clue, stance: Stance) -> Fault? {
  claim (result is none) == @allows(clue, stance)

  if stance.muzzle != clue.muzzle { return :wrong_muzzle }
  if not @is_dry(stance.left) { return :wet_hoof(stance.left) }
  if not @is_dry(stance.right) { return :wet_hoof(stance.right) }
  if not stance.is_even() {
    (left, right) = (stance.left, stance.right)
    is_left_nearer = squared_distance(stance.muzzle, left) < squared_distance(stance.muzzle, right)
    return if is_left_nearer { :uneven(left, right) } else { :uneven(right, left) }
  }

  if stance.half_squares() != clue.half_squares {
    return :wrong_area(stance.half_squares(), clue.half_squares)
  }

  if @rocks.first_where(it => stance.covers(it)) is some(rock) { return :covers_rock(rock) }
  other = try @clues.first_where(it => it.muzzle != clue.muzzle and stance.covers(it.muzzle))
  :covers_muzzle(other.muzzle)
}

// Every peg, in reading order.
pub fn Bank.pegs(self) -> List<Peg> {
  claim every peg: Peg { result.has(peg) == (peg.x < @side and peg.y < @side) }

  var pegs = List<Peg>()
  for y in 0..@side {
    for x in 0..@side {
      invariant every peg: Peg {
        pegs.has(peg) == ((peg.x < @side and peg.y < y) or (peg.x < x and peg.y == y))
      }

      pegs.push(Peg { x, y })
    }
  }

  pegs
}

// Every stance that the bank allows this giraffe.
pub fn Bank.stances(self, clue: Clue) -> List<Stance> {
  claim every stance: Stance { result.has(stance) == @allows(clue, stance) }

  pegs = @pegs()
  var found = List<Stance>()
  for i, right in pegs {
    invariant every it: Stance {
      found.has(it) == (@allows(clue, it) and pegs[..i].has(it.right))
    }

    for j, left in pegs {
      invariant every it: Stance {
        found.has(it)
          == (@allows(clue, it)
            and (pegs[..i].has(it.right) or (it.right == right and pegs[..j].has(it.left))))
      }

      half_squares = turn(clue.muzzle, right, left)
      if half_squares <= 0 or half_squares != clue.half_squares { continue }
      stance = Stance { muzzle: clue.muzzle, right, left }
      if @allows(clue, stance) { found.push(stance) }
    }
  }

  found
}

// A solution has a stance for each giraffe, and no two of them clash.
pub fn Bank.is_solved_by(self, stances: [Stance]) -> Bool {
  stances.size == @clues.size
    and (every i in 0..stances.size { @allows(@clues[i], stances[i]) })
    and are_at_peace(stances)
}

pub fn are_at_peace(stances: [Stance]) -> Bool {
  every i in 0..stances.size {
    every j in 0..stances.size { i == j or not stances[i].clashes(stances[j]) }
  }
}
