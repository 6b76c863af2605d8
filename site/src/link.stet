// Writes a bank as a code, for a link to hold, and reads it back. Links that have been sent depend
// on this format, so it mustn't change.
//
// A code is a letter for the side, and then one for each peg in reading order: "0" is dry land, "1"
// is water, "2" is a rock, and any other is a muzzle with that many half squares. Letters count
// from "a" for 1. There's no punctuation, which a messaging app might drop.
import ./bank { Bank, Clue, Side }
import ./draft { Draft, DraftSide, ground_at, is_within_limits, most_half_squares }
import ./geometry { Peg }
import ./logic { full_foresight }
import ./puzzle { Puzzle }

const land: u8 = '0'
const water: u8 = '1'
const rock: u8 = '2'

fn letter_for(number: Int) -> u8 {
  require 1 <= number <= 26

  u8(Int('a') + number - 1)
}

fn number_in(letter: u8) -> Int { Int(letter) - Int('a') + 1 }

fn letter_at(bank: Bank, peg: Peg) -> u8 {
  if bank.giraffe_at(peg) is some(i) { return letter_for(bank.clues[i].half_squares) }
  if bank.water.has(peg) { water } else if bank.rocks.has(peg) { rock } else { land }
}

fn pegs_for(side: Side) -> List<Peg> { Bank { side, water: [] }.pegs() }

pub fn code_for(draft: Draft) -> Text {
  claim is_code_for(result, draft.bank)

  var code = ""
  code.push(letter_for(draft.bank.side))
  for peg in pegs_for(draft.bank.side) { code.push(letter_at(draft.bank, peg)) }
  code
}

spec fn is_code_for(code: Str, bank: Bank) -> Bool {
  pegs = pegs_for(bank.side)
  code.size == pegs.size + 1
    and number_in(code[0]) == bank.side
    and every i in 0..pegs.size { code[i + 1] == letter_at(bank, pegs[i]) }
}

// Whether they have the same pegs, water, rocks and numbers, in whatever order.
pub spec fn are_alike(a: Bank, b: Bank) -> Bool {
  a.side == b.side
    and (every peg: Peg { ground_at(a, peg) == ground_at(b, peg) })
    and every clue: Clue { a.clues.has(clue) == b.clues.has(clue) }
}

// Returns none unless the code is well formed. The bank may still be no puzzle.
pub fn bank_in(code: Str) -> Bank? {
  claim every draft: Draft {
    if is_code_for(code, draft.bank) { result is some(bank) and are_alike(bank, draft.bank) }
  }

  side = try DraftSide.of(number_in(try code.bytes.first()))
  pegs = pegs_for(side)
  if code.size != pegs.size + 1 { return none }
  var bank = Bank { side, water: [] }
  for i, peg in pegs {
    invariant bank.side == side and every draft: Draft {
      if is_code_for(code, draft.bank) { is_part(bank, draft.bank, pegs[..i]) }
    }

    letter = code[i + 1]
    prove every draft: Draft {
      if is_code_for(code, draft.bank) { tells_of(letter, draft.bank, peg) }
    } by {
      letter_tells_all(draft, peg)
    }

    if letter == rock {
      bank.rocks.push(peg)
    } else if letter == water {
      bank.water.push(peg)
    } else if 1 <= number_in(letter) <= most_half_squares {
      bank.water.push(peg)
      bank.clues.push(Clue { muzzle: peg, half_squares: number_in(letter) })
    } else if letter != land {
      return none
    }
  }

  bank
}

// Whether `part` has just what the whole bank has on the pegs that are done.
spec fn is_part(part: Bank, whole: Bank, done: [Peg]) -> Bool {
  (every peg: Peg {
    part.water.has(peg) == (done.has(peg) and whole.water.has(peg))
  })
    and (every peg: Peg {
      part.rocks.has(peg) == (done.has(peg) and whole.rocks.has(peg))
    })
    and every clue: Clue {
      part.clues.has(clue) == (done.has(clue.muzzle) and whole.clues.has(clue))
    }
}

spec fn tells_of(letter: u8, bank: Bank, peg: Peg) -> Bool {
  is_muzzle = 1 <= number_in(letter) <= most_half_squares
  (is_muzzle or letter == land or letter == water or letter == rock)
    and bank.water.has(peg) == (is_muzzle or letter == water)
    and bank.rocks.has(peg) == (letter == rock)
    and every clue: Clue {
      if clue.muzzle == peg {
        bank.clues.has(clue) == (is_muzzle and clue.half_squares == number_in(letter))
      }
    }
}

proof fn letter_tells_all(draft: Draft, peg: Peg) {
  claim tells_of(letter_at(draft.bank, peg), draft.bank, peg)
}

// Returns none unless a ready draft could have this code's bank.
pub fn puzzle_in(code: Str) -> Puzzle? {
  claim if result is some(puzzle) {
    puzzle.bank == bank_in(code) and is_within_limits(puzzle.bank) and not puzzle.answer.is_empty()
  }

  bank = try bank_in(code)
  if bank.clues.is_empty() or not is_within_limits(bank) { return none }
  Puzzle.from(bank, full_foresight)
}

// If a draft's link opens at all, it opens the bank that was set.
pub proof fn opens_what_was_set(draft: Draft) {
  claim if puzzle_in(code_for(draft)) is some(puzzle) { are_alike(puzzle.bank, draft.bank) }
}

// A link depends on the bank alone, so it gives away nothing of the answer or of how it was built.
pub proof fn one_bank_has_one_link(a: Draft, b: Draft) {
  claim if are_alike(a.bank, b.bank) { code_for(a) == code_for(b) }

  if are_alike(a.bank, b.bank) {
    prove every peg: Peg { letter_at(a.bank, peg) == letter_at(b.bank, peg) } by {
      // Each bank's letter is fixed by what's on the peg, which is the same in both.
      letter_tells_all(a, peg)
      letter_tells_all(b, peg)
    }
  }
}
