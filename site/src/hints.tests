import random
import ./samples { each_puzzle_id }
import ./setter
import ./sketches { stance }

// Stands some giraffes and crosses out some stances, without regard to the answer.
fn muddled(puzzle: Puzzle, seed: Int) -> Sheet {
  var sheet = Sheet(puzzle.bank), rng = random.new(seed)
  for giraffe, stances in logic.options_on(puzzle.bank) {
    for stance in stances {
      if rng.chance(0.15) { sheet.stand(giraffe, stance) }
      if rng.chance(0.15) { sheet.set_crossed_out(stance, true) }
    }
  }

  sheet
}

test "hints alone finish every puzzle, from a blank sheet or from a muddle" {
  id = each_puzzle_id()
  puzzle = setter.set(id)
  for start in [Sheet(puzzle.bank), muddled(puzzle, id.number)] {
    var sheet = copy start
    for _ in 0..200 { follow(next_hint(puzzle, sheet) else break, edit sheet) }
    expect sheet.herd.is_complete() and next_hint(puzzle, sheet) is none
  }
}

test "of two stances that can be crossed out, the one that takes less foresight is given" {
  // C5 B2 D2 crosses each stance of the giraffe at C1, and K5 J2 L2 each of the one at K1.
  count = each(1, 2)
  at_c1 = ["C1 B4 D4", "C1 A4 E4", "C1 A3 E3"][..count + 1].map(it => stance(it))
  at_k1 = ["K1 J4 L4", "K1 I4 M4"][..count].map(it => stance(it))
  harder: Options = [[stance("C5 B8 D8"), stance("C5 B2 D2")], at_c1]
  easier: Options = [[stance("K5 J8 L8"), stance("K5 J2 L2")], at_k1]
  expect easiest_crowding(harder)?.stance == stance("C5 B2 D2")
  expect easiest_crowding(harder + easier)
    == Hint { giraffe: 2, stance: stance("K5 J2 L2"), reason: :crowds_out(at_k1) }
}
