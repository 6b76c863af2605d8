import ./levels { Level, PuzzleId }
import ./samples { dozen, each_puzzle_id, trio }
import ./setter
import ./sketches { peg, pegs, pools, stance }
import ./words

fn dawn_1() -> Draft {
  Draft.copying(setter.set(PuzzleId { level: :dawn, number: 1 }))
}

fn with_water(names: Str) -> Draft { Draft.from(Plan { ..blank_plan, water: pegs(names) }) }

fn standing(draft: Draft, corners: Str) -> Draft {
  draft.replacing(stance(corners).muzzle, stance(corners))
}

fn reason(change: fn() -> Draft fails Objection) -> Text {
  _ = change() catch objection { return words.objection(objection) }
  "It's allowed."
}

test "the ground can't be changed under a giraffe, and nor can the side cut one off" {
  draft = dawn_1()
  expect reason(() => draft.painted(peg("A3"), :water))
    == "The giraffe at D4 would have a hoof in the water, on A3."
  expect reason(() => draft.painted(peg("D4"), each(Ground.land, Ground.rock)))
    == "The giraffe at D4 would have its muzzle out of the water."
  expect reason(() => draft.painted(peg("B4"), :rock))
    == "The giraffe at D4 would cover a rock, on B4."
  expect reason(() => draft.resized(8)) == "The giraffe at C6 would be off the bank."
  expect draft.painted(peg("B4"), :water) succeeds
}

test "a giraffe that would break a rule or a limit is refused, with the reason" {
  (first, second, expected) = each(
    ("E5 D7 F7", "F5 H4 H6", "The muzzles at E5 and F5 would be only one step apart."),
    ("E5 D7 F7", "E7 D9 F9", "The giraffe at E5 would cover the muzzle at E7."),
    ("E7 D9 F9", "E5 D7 F7", "The giraffe at E5 would cover the muzzle at E7."),
    ("E5 D7 F7", "A1 F1 A6", "That triangle has an area of 12½, and 12 is the most."),
    ("E5 D7 F7", "F6 F7 G6", "The giraffes at E5 and F6 would share a hoof."),
    ("E5 D7 F7", "F6 D5 E4", "The giraffe at F6 would cover the muzzle at E5."),
    ("E5 D7 F7", "F6 C6 F9", "The giraffes at E5 and F6 would overlap."),
    ("E5 D7 F7", "H9 G7 I7", "The giraffe at H9 would have its muzzle out of the water."),
    ("E5 D7 F7", "F6 G5 G7", "It's allowed."),
  )
  draft = standing(with_water("A1 E5 F5 F6 E7"), first)
  expect reason(() => standing(draft, second)) == expected
}

test "a giraffe's number is its area, up to 12" {
  expect standing(with_water("D1"), "D1 A5 G5").bank.clues.map(it => it.half_squares) == [24]
  expect standing(with_water("A1"), "A1 B1 A2").bank.clues.map(it => it.half_squares) == [1]
}

test "a thirteenth giraffe is refused, but one of twelve can move to another pool" {
  full = pools(14, dozen).painted(peg("A1"), :water)
  expect reason(() => standing(full, "A1 B1 A2")) == "A herd has 12 giraffes at most."
  moved = full.replacing(peg("G1"), stance("A1 B1 A2"))
  expect moved.herd.size == 12 and moved.stance_at(peg("G1")) is none
}

test "pegs that go with a smaller side come back dry" {
  draft = with_water("A1 F1 A9").painted(peg("I9"), :rock).resized(5).resized(14)
  expect draft.plan() == Plan { side: 14, water: pegs("A1"), rocks: [], herd: [] }
}

test "a draft is the same in whatever order it's built" {
  expect pools(5, trio, rocks: "A1 B4") == pools(5, "E2 D4 C1, A3 B1 C2, C3 B5 D5", rocks: "B4 A1")
  expect Draft.from(blank_plan) == Draft.blank()
}

test "each of the 120 puzzles can be copied, just as it is" {
  puzzle = setter.set(each_puzzle_id())
  draft = Draft.copying(puzzle)
  expect draft.herd == puzzle.answer
  expect draft.bank
    == Bank { ..puzzle.bank, rocks: puzzle.bank.rocks.sorted_by(it => (it.y, it.x)) }
}
