import random
import ./levels { Level, PuzzleId }
import ./setter

// Stands some giraffes and crosses out some stances, without regard to the answer.
fn muddled(puzzle: Puzzle, seed: Int) -> Sheet {
  var sheet = Sheet(puzzle.bank), rng = random.new(seed)
  for giraffe, stances in logic.options_on(puzzle.bank) {
    for stance in stances {
      if rng.chance(0.15) { sheet.stand(giraffe, stance) }
      if rng.chance(0.15) { sheet.set_crossed_out(stance, true) }
    }
  }

  sheet
}

test "hints alone finish every puzzle, from a blank sheet or from a muddle" {
  id = PuzzleId { level: Level.all[each(0..4)], number: each(1..=levels.puzzles_per_level) }
  puzzle = setter.set(id)
  for start in [Sheet(puzzle.bank), muddled(puzzle, id.number)] {
    var sheet = copy start
    for _ in 0..200 { follow(next_hint(puzzle, sheet) else break, edit sheet) }
    expect sheet.herd.is_complete() and next_hint(puzzle, sheet) is none
  }
}
