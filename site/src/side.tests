// Typing the draft's side.
import json
import test_tabs { BrowserTab, css, open_tab }
import ./bank { Bank }
import ./draft { DraftSide, Plan }
import ./player { pegs_with, stand_in_pools, status, use }

with test_tabs

// `tab.type` picks from the list, so this presses each key.
fn type_side(tab: BrowserTab, number: Str) {
  for key in number.chars { tab.press("{key}") }
  tab.press("enter")
}

fn draft_of_side(side: Int) -> BrowserTab {
  tab = open_tab("/?draft")
  tab.type("Side", "{side}")
  tab
}

fn side_and_ground(tab: BrowserTab) -> Text {
  "{tab.value("Side")}: {pegs_with(tab, "water")}, {pegs_with(tab, "rock")}"
}

test "a side that's typed drops only the pegs beyond it, and is one step to undo" {
  tab = draft_of_side(14)
  use(tab, "Water", "K11 L12 M2")
  use(tab, "Rock", "K3")
  for (number, expected) in [("13", "13: M2 K11 L12, K3"), ("11", "11: K11, K3")] {
    tab.focus("Side")
    type_side(tab, number)
    expect side_and_ground(tab) == expected
    tab.click("Undo")
    expect side_and_ground(tab) == "14: M2 K11 L12, K3"
  }
}

test "typing the same side, or a number that's no side, leaves no step to undo" {
  tab = draft_of_side(14)
  use(tab, "Water", "N14")
  tab.focus("Side")
  for number in ["14", "15", "1"] {
    type_side(tab, number)
    expect side_and_ground(tab) == "14: N14, "
  }

  tab.click("Undo")
  expect side_and_ground(tab) == "14: , "
}

test "the side that's typed is the one that's given, whatever it was before" {
  (before, number) = each((12, "11"), (9, "12"))
  tab = draft_of_side(before)
  tab.focus("Side")
  type_side(tab, number)
  expect tab.value("Side") == number
  tab.click("Undo")
  expect tab.value("Side") == "{before}"
}

test "a side that's typed is refused just if it would leave a giraffe off the bank" {
  tab = draft_of_side(14)
  stand_in_pools(tab, "K11 J13 L13")
  tab.focus("Side")
  type_side(tab, "10")
  expect status(tab) == "The giraffe at K11 would be off the bank." and tab.value("Side") == "14"
  type_side(tab, "13")
  expect tab.value("Side") == "13" and pegs_with(tab, "standing on J13 and L13") == "K11"
}

// The pegs on show, and how many of them are water.
fn peg_counts(tab: BrowserTab) -> (Int, Int) {
  (tab.count(css(".target")), tab.count(css(".board .peg.sunken")))
}

test "whatever number is typed, with the list open or closed, a side is one step and no other is any" {
  set_time_limit(120s)
  before: DraftSide = each(5, 12, 14)
  is_list_open = each(false, true)

  // It's all water, so that any peg which is dropped on the way shows.
  water = Bank { side: before, water: [] }.pegs()
  tab = open_tab("/?draft")
  tab.store(:unsent, "giraffes.draft", json.encode(Plan {
    side: before,
    water,
    rocks: [],
    herd: [],
  }))

  for number in List.filled_by(17, i => "{i}") + ["25", "55", "100", "131", "-5", "1.0"] {
    if is_list_open { tab.click("Side") } else { tab.focus("Side") }
    type_side(tab, number)
    side = if number.to_int() is some(it) and 5 <= it <= 14 { it } else { before }
    expect peg_counts(tab) == (side * side, min(side, before) * min(side, before))
    expect tab.value("Side") == "{side}" and tab.is_focused("Side")

    if side != before { tab.click("Undo") }
    expect peg_counts(tab) == (water.size, water.size) and tab.is_disabled("Undo")
  }
}

test "the status shows what's typed and asks for Enter, until that's taken back" {
  tab = draft_of_side(14)
  tab.press_in("Side", "1")
  expect status(tab)
    == "You've typed 1. Press Enter when it's a side from 5 to 14, or Escape to start again."
  for key in "5 backspace 3".words() { tab.press(key) }
  expect status(tab) == "Press Enter to make the side 13." and tab.value("Side") == "14"
  tab.press(each("escape", "tab"))
  expect status(tab) == "Pick the pegs that are to be water." and tab.value("Side") == "14"

  tab.focus("Side")
  type_side(tab, "3")
  expect status(tab) == "The side has to be from 5 to 14." and tab.value("Side") == "14"
}

test "the arrow keys, Home and End choose a side at once" {
  tab = draft_of_side(13)
  tab.focus("Side")
  var sides = List<Text>()
  for key in "down right up left home up end".words() {
    tab.press(key)
    sides.push(tab.value("Side"))
  }

  expect sides == ["14", "14", "13", "12", "5", "5", "14"]
}

test "in the open list, the keys or the mouse choose, and no key is a shortcut" {
  tab = draft_of_side(14)
  tab.click("Side")
  for key in "g up up enter".words() { tab.press(key) }
  expect tab.value("Side") == "12" and tab.attribute("Water", "aria-pressed") == "true"
  tab.click("Side")
  tab.click(css("option", text: "7"))
  expect tab.count(css(".target")) == 49
}
