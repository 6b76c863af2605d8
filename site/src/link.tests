import random
import ./model { plain_verdict, random_draft }
import ./rocks
import ./samples { dozen, each_puzzle_id, trio }
import ./setter
import ./sketches { pools }
import ./verdict

const trio_code = "e" + "00000" + "0000e" + "c0d00" + "02000" + "00000"

test "a code's format is as it was for links that have been sent" {
  expect code_for(pools(5, trio, rocks: "B4")) == trio_code
  expect code_for(pools(5, "A1 C1 A3").painted(sketches.peg("E5"), :water))
    == "ed" + "0".repeat(23) + "1"
}

fn expect_opens(draft: Draft) {
  puzzle = puzzle_in(code_for(draft)) else panic("a ready draft's link opens")
  expect puzzle.bank == draft.bank and puzzle.answer == draft.herd
}

test "the largest draft's link opens just the bank that was set" {
  expect_opens(rocks.place(pools(14, dozen)) else panic("some rocks would do"))
}

test "the link of a copy of any of the 120 puzzles opens just that bank" {
  expect_opens(Draft.copying(setter.set(each_puzzle_id())))
}

test "a draft's code opens just if the draft is ready" {
  set_time_limit(120s)
  var rng = random.new(3)
  for i in 0..1000 {
    draft = random_draft(5 + i % 10, i % 13, edit rng)
    expect bank_in(code_for(draft)) == draft.bank
    expect (puzzle_in(code_for(draft)) is not none) == (verdict.judge(draft) == :ready)
    if rocks.place(draft) is some(ready) { expect_opens(ready) }
  }
}

test "a code that's cut short or added to opens nothing" {
  code = code_for(pools(9, "A1 C1 A3"))
  for size in 0..code.size { expect puzzle_in(code[..size]) is none }
  expect puzzle_in(code + each("0", " ", "0".repeat(19))) is none
  expect puzzle_in(code.upper_ascii()) is none
}

test "with any one letter altered, a code opens only a bank that the slow model calls ready" {
  var opened = 0
  for at in 0..trio_code.size {
    for letter in "0123`abcdefghijklmnopqrstuvwxyzA é".chars {
      code = "{trio_code[..at]}{letter}{trio_code[at + 1..]}"
      puzzle = puzzle_in(code) else continue
      expect plain_verdict(puzzle.bank) == "Ready to play."
      expect code_for(Draft.copying(puzzle)) == code
      opened += 1
    }
  }

  expect opened > trio_code.size
}

test "a sound puzzle that no draft could be doesn't open" {
  (side, giraffes) = each(
    (5, ""),
    (4, "A1 C1 A3"),
    (15, "A1 C1 A3"),
    (9, "A1 F1 A6"),
    (5, "B1 A1 B2, C1 D1 C2"),
    (14, "A1 B1 A2, {dozen}"),
  )

  // Only the hooves are dry, which leaves no rivals.
  herd = giraffes.split(',').list().filter(it => not it.is_empty()).map(sketches.stance)
  bank = Bank {
    side,
    water: pegs_for(side).filter(peg => not herd.any(it => it.has_hoof(peg))),
    clues: herd.map(it => Clue { muzzle: it.muzzle, half_squares: it.half_squares() }),
  }

  var code = "{Char(letter_for(side))}"
  for peg in bank.pegs() { code.push(letter_at(bank, peg)) }
  expect Puzzle.from(bank, full_foresight) is not none and puzzle_in(code) is none
}

test "no text makes the reader of codes panic" (text: Text) {
  expect puzzle_in("e{text}") is none or text.size == 25
}
