// The ground that a puzzle is played on, and the stances that it allows each giraffe.
import ./geometry { Peg, Stance, max_side, squared_distance, turn }

pub type Side = Int where 1 <= it <= max_side

// A giraffe's muzzle, and the area that its triangle has to cover.
pub data Clue { muzzle: Peg, half_squares: Int }

// A square of pegs. A giraffe is known by the position of its clue.
pub data Bank { side: Side, water: List<Peg>, rocks: List<Peg> = [], clues: List<Clue> = [] }

pub fn Bank.has_peg(self, peg: Peg) -> Bool { peg.x < @side and peg.y < @side }

pub fn Bank.is_dry(self, peg: Peg) -> Bool {
  peg.x < @side and peg.y < @side and not @water.has(peg)
}

pub fn Bank.giraffe_at(self, peg: Peg) -> Size? { @clues.find_where(clue => clue.muzzle == peg) }

// A stance or a mark is told from another giraffe's by its muzzle, so no two can share one.
pub fn Bank.has_separate_muzzles(self) -> Bool {
  every i in 0..@clues.size {
    every j in 0..@clues.size { i == j or @clues[i].muzzle != @clues[j].muzzle }
  }
}

// Whether a stance would do if there were no rocks, and no other giraffe was standing.
pub fn Bank.suits(self, clue: Clue, stance: Stance) -> Bool {
  stance.muzzle == clue.muzzle
    and stance.is_even()
    and stance.half_squares() == clue.half_squares
    and @is_dry(stance.left)
    and @is_dry(stance.right)
    and @clues.all(other => other.muzzle == clue.muzzle or not stance.covers(other.muzzle))
}

// Whether a stance would do if no other giraffe was standing.
pub fn Bank.allows(self, clue: Clue, stance: Stance) -> Bool {
  @suits(clue, stance) and not @rocks.any(rock => stance.covers(rock))
}

// The rules for one giraffe, spelled out without the helpers that enforce them.
pub spec fn keeps_the_rules(bank: Bank, giraffe: Size, stance: Stance) -> Bool {
  clue = bank.clues[giraffe]
  (lx, ly) = (stance.left.x - clue.muzzle.x, stance.left.y - clue.muzzle.y)
  (rx, ry) = (stance.right.x - clue.muzzle.x, stance.right.y - clue.muzzle.y)
  stance.muzzle == clue.muzzle
    and lx * lx + ly * ly == rx * rx + ry * ry
    and (lx * ry - ly * rx).abs() == clue.half_squares
    and (every hoof in [stance.left, stance.right] { hoof.x < bank.side and hoof.y < bank.side })
    and (every wet in bank.water { wet != stance.left and wet != stance.right })
    and (every rock in bank.rocks { not geometry.is_under(rock, stance) })
    and every i in 0..bank.clues.size {
      i == giraffe or not geometry.is_under(bank.clues[i].muzzle, stance)
    }
}

// The bank refuses each stance that breaks those rules, and no other.
pub proof fn allows_by_the_rules(bank: Bank, giraffe: Size, stance: Stance) {
  require giraffe < bank.clues.size and bank.has_separate_muzzles()
  claim bank.allows(bank.clues[giraffe], stance) == keeps_the_rules(bank, giraffe, stance)

  prove every peg: Peg { stance.covers(peg) == geometry.is_under(peg, stance) } by {
    geometry.covers_what_is_under(stance, peg)
  }
}

// Why a bank doesn't allow a stance.
pub type Fault =
  | wrong_muzzle
  | wet_hoof(Peg)
  | uneven(nearer: Peg, farther: Peg)
  | wrong_area(found: Int, needed: Int)
  | covers_rock(Peg)
  | covers_muzzle(Peg)

spec fn is_guilty_of(bank: Bank, clue: Clue, stance: Stance, fault: Fault) -> Bool {
  match fault {
    :wrong_muzzle => stance.muzzle != clue.muzzle
    :wet_hoof(peg) => stance.has_hoof(peg) and not bank.is_dry(peg)
    :uneven(nearer, farther) => stance.has_hoof(nearer)
      and stance.has_hoof(farther)
      and squared_distance(clue.muzzle, nearer) < squared_distance(clue.muzzle, farther)
    :wrong_area(found, needed) =>
      found == stance.half_squares() and needed == clue.half_squares and found != needed
    :covers_rock(peg) => bank.rocks.has(peg) and stance.covers(peg)
    :covers_muzzle(peg) =>
      peg != clue.muzzle and bank.clues.any(it => it.muzzle == peg) and stance.covers(peg)
  }
}

pub fn Bank.fault_in(self, clue: Clue, stance: Stance) -> Fault? {
  claim (result is none) == @allows(clue, stance)
  claim if result is some(fault) { is_guilty_of(self, clue, stance, fault) }

  if stance.muzzle != clue.muzzle { return :wrong_muzzle }
  if not @is_dry(stance.left) { return :wet_hoof(stance.left) }
  if not @is_dry(stance.right) { return :wet_hoof(stance.right) }
  if not stance.is_even() {
    (left, right) = (stance.left, stance.right)
    is_left_nearer = squared_distance(stance.muzzle, left) < squared_distance(stance.muzzle, right)
    return if is_left_nearer { :uneven(left, right) } else { :uneven(right, left) }
  }

  if stance.half_squares() != clue.half_squares {
    return :wrong_area(stance.half_squares(), clue.half_squares)
  }

  if @rocks.first_where(it => stance.covers(it)) is some(rock) { return :covers_rock(rock) }
  other = try @clues.first_where(it => it.muzzle != clue.muzzle and stance.covers(it.muzzle))
  :covers_muzzle(other.muzzle)
}

// Every peg, in reading order.
pub fn Bank.pegs(self) -> List<Peg> {
  claim every peg: Peg { result.has(peg) == (peg.x < @side and peg.y < @side) }
  claim result.all_distinct(peg => peg)

  var pegs = List<Peg>()
  for y in 0..@side {
    for x in 0..@side {
      invariant every peg: Peg {
        pegs.has(peg) == ((peg.x < @side and peg.y < y) or (peg.x < x and peg.y == y))
      }

      pegs.push(Peg { x, y })
    }
  }

  pegs
}

// Every stance that the bank allows this giraffe, once each.
pub fn Bank.stances(self, clue: Clue) -> List<Stance> {
  claim every stance: Stance { result.has(stance) == @allows(clue, stance) }
  claim result.all_distinct(stance => stance)

  pegs = @pegs()
  var found = List<Stance>()
  for i, right in pegs {
    for j, left in pegs {
      invariant every it: Stance {
        found.has(it)
          == (@allows(clue, it)
            and (pegs[..i].has(it.right) or (it.right == right and pegs[..j].has(it.left))))
      }

      half_squares = turn(clue.muzzle, right, left)
      if half_squares <= 0 or half_squares != clue.half_squares { continue }
      stance = Stance { muzzle: clue.muzzle, right, left }
      if @allows(clue, stance) { found.push(stance) }
    }
  }

  found
}

// A solution has a stance for each giraffe, and no two of them clash.
pub fn Bank.is_solved_by(self, stances: [Stance]) -> Bool {
  stances.size == @clues.size
    and (every i in 0..stances.size { @allows(@clues[i], stances[i]) })
    and are_at_peace(stances)
}

pub fn are_at_peace(stances: [Stance]) -> Bool {
  every i in 0..stances.size {
    every j in 0..stances.size { i == j or not stances[i].clashes(stances[j]) }
  }
}
