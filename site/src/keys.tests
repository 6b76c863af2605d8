// The keyboard: its shortcuts, the arrow keys and where the focus goes.
import test_tabs { css, open_tab }
import ./player { pegs_with, pick, stand_in_pools, status, tally, target, use }
import ./samples { dawn_1 }

with test_tabs

test "the arrow keys and Enter stand a giraffe, and stop at the edges" {
  tab = open_tab("/")
  tab.focus(target("A1"))
  for key in "left up right right right down down down enter left left left left up space down down enter".words() {
    tab.press(key)
  }

  expect tab.is_visible("D4, giraffe of area 3, standing on A3 and A5")
  expect tab.is_focused(target("A5")) and tab.count(css(".target[tabindex='0']")) == 1
}

test "each shortcut does its job" {
  tab = open_tab("/")
  pick(tab, "E6 D8 F8 E6")
  tab.press("backspace")
  expect tally(tab) == "0 of 4 drinking"
  tab.press("ctrl+z")
  expect tally(tab) == "1 of 4 drinking"
  tab.press("ctrl+shift+z")
  tab.press("m")
  expect tab.texts(css(".mark-count")) == ["1"]
  tab.press("p")
  expect tab.attribute("Pencil", "aria-pressed") == "true"

  pick(tab, "D8")
  tab.press("escape")
  expect tab.count(css(".first-hoof")) == 0 and tab.count(css(".muzzle.selected")) == 1
  tab.press("escape")
  expect tab.count(css(".muzzle.selected")) == 0
}

test "no control beside the bank sends the keyboard back to the top of the page" {
  (pegs, keys, control, key) = each(
    ("D4", "m", "Stand on A3 and A5", "enter"),
    ("D4", "m", "Stand on A3 and A5", "escape"),
    ("D4", "m", "Stand on A3 and A5", "h"),
    ("D4", "m", "Cross out A3 and A5", "enter"),
    ("D4", "m", "Cross out A3 and A5", "ctrl+z"),
    ("D4", "m", "Erase these marks", "enter"),
    ("D4", "", "Mark every stance", "enter"),
    ("D4", "", "Mark every stance", "escape"),
    ("D4 A3 A5 D4", "", "Lift this giraffe", "enter"),
    ("", "h", "Show me", "enter"),
    ("G4", "m", "Stand the ones", "enter"),
    ("D4 A3 A5", "", "Undo", "enter"),
    ("D4 A3 A5", "ctrl+z", "Redo", "enter"),
    (dawn_1, "", "Next: Dawn 2", "enter"),
    (dawn_1, "", "Start from this puzzle", "enter"),
  )
  tab = open_tab("/")
  pick(tab, pegs)
  for it in keys.words() { tab.press(it) }
  tab.press_in(control, key)
  tab.press("tab")
  expect not tab.is_focused("Dawn")
}

test "Clear leaves the keyboard among the tools, though it's the last control" {
  tab = open_tab("/")
  pick(tab, "D4 A3 A5")
  tab.press_in("Clear", "enter")
  tab.press("shift+tab")
  expect tab.is_focused("Undo")
}

test "the help opens and closes, and shortcuts wait meanwhile" {
  tab = open_tab("/")
  tab.click("How to play")
  tab.press("p")
  tab.click("Back to the water")
  expect tab.count(css("dialog")) == 0 and tab.attribute("Pencil", "aria-pressed") == "false"
}

test "the draft is set by keys, which leave the puzzle alone" {
  tab = open_tab("/")
  pick(tab, "E6 D8 F8")
  tab.click("Set your own")
  tab.focus(target("A1"))
  for key in "ctrl+z h enter right r enter down w space l enter ctrl+z".words() { tab.press(key) }
  expect pegs_with(tab, "water") == "A1 B2" and pegs_with(tab, "rock") == "B1"
  tab.click("Dawn")
  expect tally(tab) == "1 of 4 drinking" and status(tab) == "Pick a numbered muzzle."
}

test "keys move and remove a giraffe, and a move that's given up changes nothing" {
  tab = open_tab("/?draft")
  use(tab, "Water", "E5")
  stand_in_pools(tab, "A1 C1 A3")
  pick(tab, "A1")
  tab.press("m")
  pick(tab, "E5 D7")
  for _ in 0..3 { tab.press("escape") }
  pick(tab, "E5 D7 F7")
  expect pegs_with(tab, "giraffe") == "A1 E5"
  for key in "w g".words() { tab.press(key) }
  tab.press_in(target("A1"), "enter")
  tab.press("backspace")
  expect pegs_with(tab, "giraffe") == "E5"
}

test "the help explains setting, and shortcuts wait meanwhile" {
  tab = open_tab("/?draft")
  tab.click("How to play")
  expect tab.is_visible("Setting your own") and tab.has_text(css("dialog"), "Remove the giraffe")
  tab.press("g")
  tab.click("Back to the water")
  expect tab.attribute("Water", "aria-pressed") == "true"
}
