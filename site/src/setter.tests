import ./model { count_solutions, plain_stances }
import ./samples { each_puzzle_id }
import ./sketches { peg }

test "every puzzle on offer gets made, and a plain search finds its one solution" {
  id = each_puzzle_id()
  puzzle = set(id)
  bank = puzzle.bank
  expect bank.side == id.level.side and bank.clues.size == id.herd_size()
  expect id.level.has_halves or bank.clues.all(clue => clue.half_squares % 2 == 0)

  options = bank.clues.map(clue => plain_stances(bank, clue))
  var standing = List<Stance>()
  expect count_solutions(options, edit standing) == 1
  for i, stance in puzzle.answer { expect options[i].has(stance) }

  // Without any one of its rocks, the puzzle would have to be guessed.
  expect not bank.rocks.is_empty()
  for rock in bank.rocks {
    expect bank.is_dry(rock) and not puzzle.answer.any(stance => brushes(stance, rock))
    fewer = Bank { ..bank, rocks: bank.rocks.filter(other => other != rock) }
    expect not logic.is_settled(logic.narrowed(logic.options_on(fewer), id.level.foresight))
  }
}

fn answer_to(level: Level, number: levels.Number) -> Text {
  set(PuzzleId { level, number }).answer
    .map(it => "{it.muzzle.name()} {it.left.name()} {it.right.name()}")
    .join(", ")
}

test "a rock that's close to an edge counts as brushing it" {
  tall = sketches.stance("C1 B5 D5")
  expect brushes(tall, peg("B4")) and not tall.covers(peg("B4"))
  expect not brushes(tall, peg("B3"))
}

// Saved games and shared links name a puzzle by its id, so a change to the setter would spoil them.
test "an id goes on giving the same puzzle" {
  expect answer_to(:dawn, 1) == "D4 A3 A5, G4 H1 D3, C6 B9 D9, E6 D8 F8"
  expect answer_to(:noon, 1) == "F4 E1 C3, H4 J2 F2, D6 C10 E10, H6 J7 J5, E8 H9 H7, G9 E11 I11"
  expect answer_to(:dusk, 2).starts_with("D4 E2 C2, F5 G1 E1, A6 D8 C3, I7 I3 E7, L7 M2 K2")
  expect answer_to(:night, 1).starts_with("E5 B4 B6, G5 K2 J1, K6 N5 J3, D7 A6 A8, K8 M11 N6")
}
