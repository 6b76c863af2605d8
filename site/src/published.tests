// Saved games and shared links name a puzzle by its id, so an id has to go on giving the same bank.
// published.txt has a line for each. If these tests fail, mend the setter and leave that file be.
import test_tabs { css, open_tab }
import ./bank { Bank }
import ./levels { Level, PuzzleId }
import ./setter
import ./words

const file: Str = embed "published.txt"

// The muzzles with their areas, the rocks, and each row's water as a bit for each column.
fn describe(id: PuzzleId, bank: Bank) -> Text {
  muzzles = bank.clues.map(clue => "{clue.muzzle.name()} {words.area(clue.half_squares)}")
  rocks = bank.pegs().filter(peg => bank.rocks.has(peg)).map(peg => peg.name())
  rows = List.filled_by(bank.side, y => bank.water.filter(it => it.y == y).sum(it => 1 << it.x))
  [id.title(), muzzles.join(", "), rocks.join(" "), rows.map(it => it.hex(1)).join(" ")].join(" | ")
}

test "each of the 120 ids goes on giving the same puzzle" {
  ids = Level.all.flat_map(level => level.puzzles())
  expect ids.size == 120 and file.lines().size == 120
  i = each(0..ids.size)
  expect describe(ids[i], setter.set(ids[i]).bank) == file.lines()[i]
}

// The test above runs natively, but a player's puzzle is set by the page's JavaScript.
test "each puzzle's address shows its muzzles, rocks and water" with test_tabs {
  set_time_limit(120s)
  [title, muzzles, rocks, rows] =
    file.lines()[each(0..120)].split_text(" | ").list() else panic("4 columns")
  tab = open_tab("/?level={title.lower_ascii().replace(" ", "&puzzle=")}")
  for muzzle in muzzles.split_text(", ") {
    expect tab.is_visible("{muzzle.replace(" ", ", giraffe of area ")}, waiting")
  }

  for rock in rocks.words() { expect tab.is_visible("{rock}, rock") }
  wet = rows.words().list().sum(row => Int((row.parse_digits(16) else panic("hex")).count_ones()))
  expect tab.count(css(".board .muzzle")) == muzzles.split(',').list().size
  expect tab.count(css(".board .rock")) == rocks.words().list().size
  expect tab.count(css(".board .peg.sunken")) == wet
}
