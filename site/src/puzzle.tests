import ./bank { Clue }
import ./samples { cove }
import ./sketches { peg, sketch, stance }

const lone = sketch("""
  ~ ~ 2 ~ ~
  . . . . .
  . . . . .
  . . . . .
  . . . . .
  """)

fn with_rocks(bank: Bank, names: Str) -> Bank {
  Bank { ..bank, rocks: names.words().list().map(peg) }
}

test "one giraffe can decide another's stance" {
  expect Puzzle.from(cove, 1)?.answer == [stance("C2 B4 D4"), stance("E2 D3 F3")]
  expect Puzzle.from(cove, 0) is none
}

test "a bank with two solutions is no puzzle until a rock removes one" {
  expect Puzzle.from(lone, 9) is none
  expect Puzzle.from(with_rocks(lone, "A2"), 9)?.answer == [stance("C1 B3 D3")]
}

test "a bank with no solution is no puzzle" {
  expect Puzzle.from(with_rocks(lone, "A2 C3"), 9) is none
  expect Puzzle.from(with_rocks(cove, "C4"), 9) is none
}

test "a rock is refused if it removes nothing, or only what another removes" {
  expect Puzzle.from(with_rocks(lone, each("A2 E5", "A2 E2")), 9) is none
}

test "a muzzle on dry land is refused" {
  dry = Bank { ..cove, water: cove.water.filter(it => it != peg("C2")) }
  expect Puzzle.from(dry, 9) is none
}

// Each of these has one stance, and the two triangles only touch, but both cover the other's
// muzzle.
test "two muzzles on one peg are refused" {
  bank = sketch("""
    ~ . ~ . ~
    ~ ~ ~ ~ ~
    ~ ~ 2 ~ ~
    ~ . ~ . ~
    ~ ~ ~ ~ ~
    """)
  twins = Bank { ..bank, clues: bank.clues + [Clue { muzzle: peg("C3"), half_squares: 2 }] }
  expect twins.is_solved_by([stance("C3 B1 D1"), stance("C3 B4 D4")])
  expect Puzzle.from(bank, 9) is not none and Puzzle.from(twins, 9) is none
}
