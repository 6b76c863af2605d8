// A slow model of a draft's verdict, written from the rules and apart from the solver, and drafts
// to try it on. It shares only the test for a clash, which geometry.tests checks in another way.
import random { Rng }
import ./bank { Bank, Clue }
import ./draft { Draft, DraftSide, Ground, Plan }
import ./geometry { Peg, Stance, squared_distance }

fn twice_area(a: Peg, b: Peg, c: Peg) -> Int {
  (a.x * (b.y - c.y) + b.x * (c.y - a.y) + c.x * (a.y - b.y)).abs()
}

fn holds(m: Peg, a: Peg, b: Peg, it: Peg) -> Bool {
  twice_area(m, a, it) + twice_area(a, b, it) + twice_area(b, m, it) == twice_area(m, a, b)
}

pub fn plain_stances(bank: Bank, clue: Clue) -> List<Stance> {
  m = clue.muzzle
  land = bank.pegs().filter(it => not bank.water.has(it))
  obstacles = bank.rocks + bank.clues.map(it => it.muzzle).filter(it => it != m)
  var found = List<Stance>()
  for i, a in land {
    for b in land[..i] {
      if twice_area(m, a, b) != clue.half_squares { continue }
      if (a.x - m.x).pow(2) + (a.y - m.y).pow(2) != (b.x - m.x).pow(2) + (b.y - m.y).pow(2) {
        continue
      }

      if obstacles.any(it => holds(m, a, b, it)) { continue }
      found.push(Stance.joining(m, a, b) else continue)
    }
  }

  found
}

pub fn count_solutions(options: [List<Stance>], edit standing: List<Stance>) -> Int {
  if standing.size == options.size { return 1 }
  var total = 0
  for stance in options[standing.size] {
    if standing.any(other => other.clashes(stance)) { continue }
    standing.push(stance)
    total += count_solutions(options, edit standing)
    _ = standing.pop()
  }

  total
}

fn plain_options(bank: Bank) -> List<List<Stance>> { bank.clues.map(it => plain_stances(bank, it)) }

// Crosses out one stance at a time, as a player would.
pub fn can_be_deduced(bank: Bank) -> Bool {
  var options = plain_options(bank)
  while first_crowder(options) is some((giraffe, at)) { options[giraffe].remove(at) }
  options.all(stances => stances.size == 1)
}

fn first_crowder(options: [List<Stance>]) -> (Size, Size)? {
  for giraffe, stances in options {
    for at, stance in stances {
      for other, theirs in options {
        if other != giraffe and theirs.all(it => it.clashes(stance)) { return (giraffe, at) }
      }
    }
  }

  none
}

pub fn without_rock(bank: Bank, rock: Peg) -> Bank {
  Bank { ..bank, rocks: bank.rocks.filter(it => it != rock) }
}

pub fn plain_verdict(bank: Bank) -> Text {
  if bank.clues.is_empty() { return "Stand a giraffe." }
  var standing = List<Stance>()
  options = plain_options(bank)
  if count_solutions(options, edit standing) > 1 { return "There's another solution." }
  if not can_be_deduced(bank) { return "There's one solution, but it needs a guess." }
  for peg in bank.pegs() {
    if bank.rocks.has(peg) and plain_options(without_rock(bank, peg)) == options {
      return "The rock on {peg.name()} removes no rival stance."
    }
  }

  "Ready to play."
}

// Stands a giraffe in a new pool, if the draft allows it.
fn try_a_giraffe(edit draft: Draft, edit rng: Rng) {
  pegs = draft.bank.pegs()
  (muzzle, one) = (pegs[rng.below(pegs.size)], pegs[rng.below(pegs.size)])
  twins = pegs.filter(it => squared_distance(muzzle, it) == squared_distance(muzzle, one))
  stance = Stance.joining(muzzle, one, twins[rng.below(twins.size)]) else return
  draft = (draft.painted(muzzle, :water).replacing(muzzle, stance)) catch _ { return }
}

// Up to this many giraffes, and then some more water and rocks.
pub fn random_draft(side: DraftSide, giraffes: Int, edit rng: Rng) -> Draft {
  var draft = Draft.blank().resized(side)
  for _ in 0..40 * giraffes {
    if draft.herd.size < giraffes { try_a_giraffe(edit draft, edit rng) }
  }

  disturbed(draft, edit rng)
}

pub fn disturbed(start: Draft, edit rng: Rng) -> Draft {
  side = start.bank.side
  var draft = start
  for _ in 0..rng.below(side) {
    peg = Peg { x: rng.below(side), y: rng.below(side) }
    draft = draft.painted(peg, Ground.all[rng.below(3)]) catch _ { continue }
  }

  draft
}
