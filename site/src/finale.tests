// What the page says once a puzzle is solved.
import json
import test_tabs { css, open_tab }
import ./levels { Level }
import ./player { pick, status, tally }
import ./progress { Progress }
import ./samples { dawn_1 }

with test_tabs

test "the last giraffe solves the puzzle, and solving it again doesn't count twice" {
  tab = open_tab("/")
  pick(tab, "D4 A3 A5 G4 H1 D3 C6 B9 D9")
  expect not tab.is_visible("Dawn 1 is solved!") and tab.count(css(".flock")) == 0
  pick(tab, "E6 D8 F8")
  expect tab.is_visible("Dawn 1 is solved!") and tab.count(css(".flock")) == 1
  expect status(tab) == "Every giraffe is drinking." and tab.count(css(".drops .full")) == 4
  tab.click("Undo")
  expect not tab.is_visible("Dawn 1 is solved!") and tab.count(css(".drops .full")) == 3
  tab.click("Redo")
  expect tab.is_visible("That's 1 of the 30 Dawn puzzles.")
  tab.click("Next: Dawn 2")
  expect tally(tab) == "0 of 5 drinking"
}

test "a stray press on a solved bank isn't scolded" {
  tab = open_tab("/")
  pick(tab, "{dawn_1} I9")
  expect status(tab) == "Every giraffe is drinking."
}

test "once all 120 are solved there's no next puzzle, but a draft can still start from the last" {
  all_but_dawn_1 = Level.all.flat_map(level => level.puzzles())[1..]
  tab = open_tab("/")
  tab.store(:unsent, "giraffes", json.encode(Progress { solved: all_but_dawn_1 }))
  tab.visit("/")
  pick(tab, dawn_1)
  expect tab.is_visible("That's 30 of the 30 Dawn puzzles.")
  expect tab.is_visible("You've solved every puzzle, from dawn to night.")
  expect tab.texts(css(".notebook button")) == ["Start from this puzzle"]
}
