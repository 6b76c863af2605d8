// Undo and Redo, in play and in the draft.
import test_tabs { BrowserTab, css, open_tab }
import ./player { mark, pegs_with, pick, tally, use }

with test_tabs

test "undo and redo step through stances, marks and clearing" {
  tab = open_tab("/")
  expect tab.is_disabled("Undo") and tab.is_disabled("Redo") and tab.is_disabled("Clear")
  pick(tab, "E6 D8 F8")
  mark(tab, "D4")

  // Neither of these changes anything, so they aren't steps.
  tab.click("Mark every stance")
  pick(tab, "A1 A2")

  tab.click("Clear")
  expect tally(tab) == "0 of 4 drinking" and tab.count(css(".mark-count")) == 0
  tab.click("Undo")
  expect tally(tab) == "1 of 4 drinking" and tab.count(css(".mark-count")) == 1
  tab.click("Undo")
  expect tally(tab) == "1 of 4 drinking" and tab.count(css(".mark-count")) == 0
  tab.click("Undo")
  expect tally(tab) == "0 of 4 drinking" and tab.is_disabled("Undo")
  tab.click("Redo")
  expect tally(tab) == "1 of 4 drinking"
}

// Presses Undo until it's disabled, and counts the presses.
fn undo_all(tab: BrowserTab) -> Int {
  var presses = 0
  while tab.is_enabled("Undo") {
    tab.click("Undo")
    presses += 1
  }

  presses
}

test "in play, Undo keeps just the last 300 steps" {
  set_time_limit(120s)
  tab = open_tab("/")
  pick(tab, "E6 D8 F8")
  for _ in 0..150 { pick(tab, "D4 A3 A5 D4 C1 E1") }
  expect undo_all(tab) == 300 and pegs_with(tab, "standing") == "E6"
}

test "in the draft, Undo keeps just the last 300 steps" {
  set_time_limit(120s)
  tab = open_tab("/?draft")
  use(tab, "Water", "A1")
  for _ in 0..150 {
    use(tab, "Water", "B2")
    use(tab, "Land", "B2")
  }

  expect undo_all(tab) == 300 and pegs_with(tab, "water") == "A1"
}
