// A bank that has passed inspection. The setter may propose anything, but only `Puzzle.from` makes
// a puzzle, so what's claimed here is true of every puzzle that's played.
import ./bank { Bank }
import ./geometry { Peg, Stance }
import ./logic { Options }

pub type Puzzle { pub readonly bank: Bank, pub readonly answer: List<Stance> }
  // There's exactly one solution.
  claim @bank.is_solved_by(@answer)
  claim has_no_other_solution(@bank, @answer)
  // There's no need to guess: while any wrong stance is left, the deduction can rule something out.
  claim needs_no_guess(@bank, @answer)
  // Every muzzle is in the water, on a peg of its own.
  claim every clue in @bank.clues { @bank.water.has(clue.muzzle) }
  claim @bank.has_separate_muzzles()
  claim every rock in @bank.rocks { removes_a_rival(rock, @bank) }

pub spec fn has_no_other_solution(bank: Bank, answer: [Stance]) -> Bool {
  every other: List<Stance> {
    if bank.is_solved_by(other) { other == answer }
  }
}

pub spec fn needs_no_guess(bank: Bank, answer: [Stance]) -> Bool {
  every options: Options {
    if are_allowed(bank, options) and logic.is_stuck(options) { has_only(answer, options) }
  }
}

// Whether a rock removes a rival stance, which nothing else on the bank would remove.
pub spec fn removes_a_rival(rock: Peg, bank: Bank) -> Bool {
  any clue in bank.clues {
    any rival: Stance {
      bank.suits(clue, rival)
        and rival.covers(rock)
        and every other in bank.rocks { other == rock or not rival.covers(other) }
    }
  }
}

pub spec fn are_allowed(bank: Bank, options: Options) -> Bool {
  options.size == bank.clues.size and every i in 0..options.size {
    every stance in options[i] { bank.allows(bank.clues[i], stance) }
  }
}

pub spec fn has_only(answer: [Stance], options: Options) -> Bool {
  every i in 0..options.size {
    every stance in options[i] { stance == answer[i] }
  }
}

// Returns none unless the bank can be solved with this much foresight, and has no idle rock.
pub fn Puzzle.from(bank: Bank, foresight: Int) -> Puzzle? {
  claim if result is some(puzzle) { puzzle.bank == bank }

  if not bank.clues.all(clue => bank.water.has(clue.muzzle)) { return none }
  if not bank.has_separate_muzzles() { return none }
  if not idle_rocks(bank).is_empty() { return none }
  options = logic.narrowed(logic.options_on(bank), foresight)
  if not logic.is_settled(options) { return none }
  answer = options.map(stances => stances[0])
  if not bank.is_solved_by(answer) { return none }
  Puzzle { bank, answer }
}

pub fn idle_rocks(bank: Bank) -> List<Peg> {
  claim every rock: Peg {
    result.has(rock) == (bank.rocks.has(rock) and not removes_a_rival(rock, bank))
  }

  options = logic.options_on(Bank { ..bank, rocks: [] })
  bank.rocks.filter(
    rock => not options.any(rivals => rivals.any(rival => is_stopped_only_by(rock, rival, bank)))
  )
}

fn is_stopped_only_by(rock: Peg, stance: Stance, bank: Bank) -> Bool {
  stance.covers(rock) and bank.rocks.all(other => other == rock or not stance.covers(other))
}
