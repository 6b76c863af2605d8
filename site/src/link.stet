// Writes a bank as a code, for a link to hold, and reads it back. Links that have been sent depend
// on this format, so it mustn't change.
//
// A code is a letter for the side, and then one for each peg in reading order: "0" is dry land, "1"
// is water, "2" is a rock, and any other is a muzzle with that many half squares. Letters count
// from "a" for 1. There's no punctuation, which a messaging app might drop.
import ./bank { Bank, Clue, Side }
import ./draft { Draft, DraftSide, ground_at, is_within_limits, most_half_squares }
import ./geometry { Peg }
import ./logic { full_foresight }
import ./puzzle { Puzzle }

const land: u8 = '0'
const water: u8 = '1'
const rock: u8 = '2'

fn letter_for(number: Int) -> u8 {
  require 1 <= number <= 26

  u8(Int('a') + number - 1)
}

fn number_in(letter: u8) -> Int { Int(letter) - Int('a') + 1 }

fn letter_at(bank: Bank, peg: Peg) -> u8 {
  if bank.giraffe_at(peg) is some(i) { return letter_for(bank.clues[i].half_squares) }
  if bank.water.has(peg) { water } else if bank.rocks.has(peg) { rock } else { land }
}

fn pegs_for(side: Side) -> List<Peg> { Bank { side, water: [] }.pegs() }

pub fn code_for(draft: Draft) -> Text {
  claim is_code_for(result, draft.bank) and result.size <= 197

  var code = ""
  code.push(letter_for(draft.bank.side))
  for peg in pegs_for(draft.bank.side) { code.push(letter_at(draft.bank, peg)) }
  code
}

spec fn is_code_for(code: Str, bank: Bank) -> Bool {
  pegs = pegs_for(bank.side)
  code.size == pegs.size + 1
    and number_in(code[0]) == bank.side
    and every i in 0..pegs.size { code[i + 1] == letter_at(bank, pegs[i]) }
}

// Whether they have the same pegs, water, rocks and numbers, in whatever order.
pub spec fn are_alike(a: Bank, b: Bank) -> Bool {
  a.side == b.side
    and (every peg: Peg { ground_at(a, peg) == ground_at(b, peg) })
    and every clue: Clue { a.clues.has(clue) == b.clues.has(clue) }
}

// Returns none unless the code is well formed. The bank may still be no puzzle.
pub fn bank_in(code: Str) -> Bank? {
  claim every draft: Draft {
    if is_code_for(code, draft.bank) { result is some(bank) and are_alike(bank, draft.bank) }
  }

  side = try DraftSide.of(number_in(try code.bytes.first()))
  pegs = pegs_for(side)
  if code.size != pegs.size + 1 { return none }
  var bank = Bank { side, water: [] }
  for i, peg in pegs {
    letter = code[i + 1]
    if letter == rock {
      bank.rocks.push(peg)
    } else if letter == water {
      bank.water.push(peg)
    } else if 1 <= number_in(letter) <= most_half_squares {
      bank.water.push(peg)
      bank.clues.push(Clue { muzzle: peg, half_squares: number_in(letter) })
    } else if letter != land {
      return none
    }
  }

  bank
}

// Returns none unless a ready draft could have this code's bank.
pub fn puzzle_in(code: Str) -> Puzzle? {
  claim if result is some(puzzle) {
    puzzle.bank == bank_in(code) and is_within_limits(puzzle.bank) and not puzzle.answer.is_empty()
  }

  bank = try bank_in(code)
  if bank.clues.is_empty() or not is_within_limits(bank) { return none }
  Puzzle.from(bank, full_foresight)
}
