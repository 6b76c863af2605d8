// Setting the draft's ground.
import test_tabs { BrowserTab, css, open_tab }
import ./player { pegs_with, pick, status, tally, target, use, verdict }

with test_tabs

test "the first draft is 9 by 9 dry pegs, and a reload stays on it" {
  tab = open_tab("/")
  tab.click("Set your own")
  tab.reload()
  expect tab.count(css(".board .peg")) == 81 and tab.count(css(".board .peg.sunken")) == 0
  expect verdict(tab) == "Stand a giraffe." and tab.count(css(".board .rock, .board .muzzle")) == 0
  expect tab.is_disabled("Undo") and tab.is_disabled("Start afresh")
  tab.click("Dawn")
  expect tally(tab) == "0 of 4 drinking" and tab.address() == "/?level=dawn&puzzle=1"
}

test "a peg can be made water, a rock or dry land, and each change is one step" {
  tab = open_tab("/?draft")
  use(tab, "Water", "A1 B1 B1 C1")
  use(tab, "Rock", "B1 D1")
  use(tab, "Land", "C1 D1 E1")
  expect pegs_with(tab, "water") == "A1" and pegs_with(tab, "rock") == "B1"
  expect tab.count(css(".board .rock")) == 1 and tab.count(css(".board .peg.sunken")) == 1
  for _ in 0..4 { tab.click("Undo") }
  expect pegs_with(tab, "water") == "A1 B1 C1" and pegs_with(tab, "rock") == ""
  tab.click("Redo")
  tab.reload()
  expect pegs_with(tab, "water") == "A1 C1" and pegs_with(tab, "rock") == "B1"
}

test "pegs come and go at the right and bottom, and starting afresh can be undone" {
  tab = open_tab("/?draft")
  use(tab, "Water", "B2 I9")
  tab.type("Side", "5")
  expect tab.count(css(".target")) == 25 and tab.count(css(".target[tabindex='0']")) == 1
  tab.type("Side", "14")
  expect tab.count(css(".target")) == 196 and pegs_with(tab, "water") == "B2"
  tab.click("Start afresh")
  expect tab.value("Side") == "9" and pegs_with(tab, "water") == ""
  for _ in 0..3 { tab.click("Undo") }
  expect pegs_with(tab, "water") == "B2 I9"
}

fn drag_over(tab: BrowserTab, places: [Text]) {
  tab.hover(places[0])
  tab.pointer_down()
  for place in places[1..] { tab.hover(place) }
  tab.pointer_up()
}

test "a drag changes each peg on its way, as one step, and ends when the button comes up" {
  tab = open_tab("/?draft")
  drag_over(tab, ["A1", "D1", "D3", "B5"].map(target))
  tab.hover(target("H8"))
  expect pegs_with(tab, "water") == "A1 B1 C1 D1 D2 D3 C4 B5"
  pick(tab, "I9")
  tab.click("Undo")
  expect pegs_with(tab, "water") == "A1 B1 C1 D1 D2 D3 C4 B5"
  tab.click("Undo")
  expect pegs_with(tab, "water") == "" and tab.is_disabled("Undo")
}

test "a drag goes on after straying off the board, unless the button came up there" {
  tab = open_tab("/?draft")
  drag_over(tab, [target("A1"), css("h1"), target("E1"), target("F1"), css("h1")])
  tab.hover(target("H8"))
  expect pegs_with(tab, "water") == "A1 E1 F1"
  tab.click("Undo")
  expect tab.is_disabled("Undo")
}

test "the draft is set by keys, which leave the puzzle alone" {
  tab = open_tab("/")
  pick(tab, "E6 D8 F8")
  tab.click("Set your own")
  tab.focus(target("A1"))
  for key in "ctrl+z h enter right r enter down w space l enter ctrl+z".words() { tab.press(key) }
  expect pegs_with(tab, "water") == "A1 B2" and pegs_with(tab, "rock") == "B1"
  tab.click("Dawn")
  expect tally(tab) == "1 of 4 drinking" and status(tab) == "Pick a numbered muzzle."
}

test "two tabs keep one draft, even if one misses the other's change" {
  (one, two) = (open_tab("/?draft"), open_tab("/?draft"))
  pick(one, "A1")
  pick(two, "B1")
  expect pegs_with(one, "water") == "A1 B1" and one.is_disabled("Undo")

  missed = (one.stored(:unsent, "giraffes.draft") else "").replace(`"x":1`, `"x":2`)
  two.store(:unsent, "giraffes.draft", missed, is_heard: false)
  pick(two, "E5")
  expect pegs_with(one, "water") == "A1 C1 E5" and pegs_with(two, "water") == "A1 C1 E5"
}

test "a draft that can't be saved is held until there's room" {
  tab = open_tab("/?draft")
  tab.set_storage_full(true)
  pick(tab, "A1 B1")
  tab.set_storage_full(false)
  pick(tab, "C1")
  tab.reload()
  expect pegs_with(tab, "water") == "A1 B1 C1"
}
