import ./samples { cove }
import ./sketches { peg, stance }
import ./words

// No stance here reaches this rock, so it has to make no difference.
const rocky_cove = Bank { ..cove, rocks: [peg("D6")] }

fn fault(names: Str) -> Fault? { rocky_cove.fault_in(rocky_cove.clues[0], stance(names)) }

test fault {
  "C2 B4 D4" => none
  "C2 A3 E3" => none
  "E2 D4 F4" => some(:wrong_muzzle)
  "C2 A2 C4" => some(:wet_hoof(peg("A2")))
  "C2 C4 D4" => some(:uneven(peg("C4"), peg("D4")))
  "C2 C4 B4" => some(:uneven(peg("C4"), peg("B4")))
  "C2 B5 D5" => some(:wrong_area(6, 4))
}

test "a rock is in the way inside a triangle, on its edge and under a hoof" {
  rock = peg(each("C3", "C4", "B4"))
  blocked = Bank { ..rocky_cove, rocks: [rock] }
  expect blocked.fault_in(rocky_cove.clues[0], stance("C2 B4 D4")) == :covers_rock(rock)
}

test "a giraffe can't stand over another's muzzle" {
  clue = Clue { muzzle: peg("C2"), half_squares: 9 }
  expect rocky_cove.fault_in(clue, stance("C2 F2 C5")) == :covers_muzzle(peg("E2"))
  expect words.fault(:covers_muzzle(peg("E2"))) == "The muzzle at E2 is in the way."
}

test "a hoof can't go beyond the edge of the bank" {
  clue = Clue { muzzle: peg("E2"), half_squares: 4 }
  expect rocky_cove.fault_in(clue, stance("E2 C3 G3")) == :wet_hoof(peg("G3"))
}

test "the stances are listed once each, tilted ones included" {
  expect rocky_cove.stances(rocky_cove.clues[0]) == [stance("C2 A3 E3"), stance("C2 B4 D4")]
  tilted = Clue { muzzle: peg("C2"), half_squares: 3 }
  expect rocky_cove.stances(tilted) == [stance("C2 E3 D4"), stance("C2 A3 B4")]
}

test "a solution needs every giraffe, and no shared hoof" {
  expect rocky_cove.is_solved_by([stance("C2 B4 D4"), stance("E2 D3 F3")])
  expect not rocky_cove.is_solved_by([stance("C2 B4 D4")])
  expect not rocky_cove.is_solved_by([stance("C2 A3 E3"), stance("E2 D3 F3")])
}
