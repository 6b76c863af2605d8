// Setting a draft in the page.
import test_tabs { BrowserTab, css, open_tab }
import ./player { pegs_with, pick, points, stand_in_pools, status, tally, target, use, verdict }
import ./samples { dawn_1, trio }

with test_tabs

test "the first draft is 9 by 9 dry pegs, and a reload stays on it" {
  tab = open_tab("/")
  tab.click("Set your own")
  tab.reload()
  expect tab.count(css(".board .peg")) == 81 and tab.count(css(".board .peg.sunken")) == 0
  expect verdict(tab) == "Stand a giraffe." and tab.count(css(".board .rock, .board .giraffe")) == 0
  expect tab.is_disabled("Undo") and tab.is_disabled("Start afresh")
  tab.click("Dawn")
  expect tally(tab) == "0 of 4 drinking" and tab.address() == "/?level=dawn&puzzle=1"
}

test "a peg can be made water, a rock or dry land, and each change is one step" {
  tab = open_tab("/?draft")
  use(tab, "Water", "A1 B1 B1 C1")
  use(tab, "Rock", "B1 D1")
  use(tab, "Land", "C1 D1 E1")
  expect pegs_with(tab, "water") == "A1" and pegs_with(tab, "rock") == "B1"
  expect tab.count(css(".board .rock")) == 1 and tab.count(css(".board .peg.sunken")) == 1
  for _ in 0..4 { tab.click("Undo") }
  expect pegs_with(tab, "water") == "A1 B1 C1" and pegs_with(tab, "rock") == ""
  tab.click("Redo")
  tab.reload()
  expect pegs_with(tab, "water") == "A1 C1" and pegs_with(tab, "rock") == "B1"
}

test "pegs come and go at the right and bottom, and starting afresh can be undone" {
  tab = open_tab("/?draft")
  use(tab, "Water", "B2 I9")
  tab.type("Side", "5")
  expect tab.count(css(".target")) == 25 and tab.count(css(".target[tabindex='0']")) == 1
  tab.type("Side", "14")
  expect tab.count(css(".target")) == 196 and pegs_with(tab, "water") == "B2"
  tab.click("Start afresh")
  expect tab.value("Side") == "9" and pegs_with(tab, "water") == ""
  for _ in 0..3 { tab.click("Undo") }
  expect pegs_with(tab, "water") == "B2 I9"
}

test "a peg in the water and two hooves stand a giraffe, numbered with its area" {
  tab = open_tab("/?draft")
  use(tab, "Water", "D1")
  use(tab, "Giraffe", "D1 A5")
  expect tab.texts(css(".board .muzzle.selected")) == ["?"] and tab.count(css(".twin")) == 4
  tab.hover(target("I1"))
  expect tab.texts(css(".trial.fits")) == ["area 10"]
  pick(tab, "G5")
  expect tab.is_visible("D1, giraffe of area 12, standing on A5 and G5")
  expect points(tab, ".board .giraffe polygon") == "300,0 0,400 600,400"
  expect tab.texts(css(".board .giraffe")) == ["12"] and tab.count(css(".muzzle.selected")) == 0
}

test "a giraffe that's refused gets the reason, and leaves nothing to undo" {
  (first, second, reason) = each(
    ("E5 D7 F7", "F5 H4 H6", "The muzzles at E5 and F5 would be only one step apart."),
    ("E5 D7 F7", "E7 D9 F9", "The giraffe at E5 would cover the muzzle at E7."),
    ("E7 D9 F9", "E5 D7 F7", "The giraffe at E5 would cover the muzzle at E7."),
    ("E5 D7 F7", "A1 F1 A6", "That triangle has an area of 12½, and 12 is the most."),
    ("E5 D7 F7", "A1 B1 C1", "Those three pegs are in line, so they make no triangle."),
    ("E5 D7 F7", "A1 I9", "The rock on I9 is in the way."),
    (
      "E5 D7 F7",
      "A1 B1 F5",
      "F5 is in the water, and hooves stay on dry land. It's the muzzle now.",
    ),
    ("E5 D7 F7", "B1", "Pick a peg in the water first, for the muzzle."),
    (
      "E5 D7 F7",
      "A1 B1 A3",
      "The muzzle has to be equally far from both hooves, and A3 is farther than B1.",
    ),
  )
  tab = open_tab("/?draft")
  use(tab, "Water", "A1 E5 F5 E7")
  use(tab, "Rock", "I9")
  use(tab, "Giraffe", "{first} {second}")
  expect status(tab) == reason and tab.count(css(".board .giraffe")) == 1
  expect tab.count(css(".trial.fits")) == 0
  tab.click("Undo")
  expect tab.count(css(".board .giraffe")) == 0
}

test "a giraffe's hooves or muzzle can be moved, or it can be removed, each in one step" {
  tab = open_tab("/?draft")
  use(tab, "Water", "F5")
  stand_in_pools(tab, "A1 C1 A3, E5 D7 F7")
  expect tab.is_disabled("Move muzzle") and tab.is_disabled("Remove")
  pick(tab, "E5 C4 C6")
  expect tab.is_visible("E5, giraffe of area 2, standing on C4 and C6")

  // D5 is under it. Its own muzzle is no longer a step away, once it has moved.
  pick(tab, "D5")
  tab.click("Move muzzle")
  expect status(tab) == "Pick a peg in the water, to move the giraffe at E5 there."
  pick(tab, "F5 I4 I6")
  expect tab.is_visible("F5, giraffe of area 3, standing on I4 and I6")
  expect pegs_with(tab, "giraffe") == "A1 F5" and pegs_with(tab, "water") == "E5"
  pick(tab, "A1")
  tab.click("Remove")
  expect pegs_with(tab, "giraffe") == "F5" and pegs_with(tab, "water") == "A1 E5"
  for _ in 0..2 { tab.click("Undo") }
  expect pegs_with(tab, "giraffe") == "A1 E5" and pegs_with(tab, "C4 and C6") == "E5"
}

test "placing the rocks makes a draft ready, and is one step" {
  tab = open_tab("/?draft")
  stand_in_pools(tab, "A1 C1 A3")
  expect tab.texts(css(".board .giraffe")) == ["2"] and verdict(tab) == "Ready to play."
  stand_in_pools(tab, "E5 D7 F7")
  expect verdict(tab) == "There's another solution."
  tab.click("Place the rocks")
  expect verdict(tab) == "Ready to play." and tab.count(css(".board .rock")) > 1
  tab.click("Place the rocks")
  tab.click("Undo")
  expect tab.count(css(".board .rock")) == 0 and pegs_with(tab, "giraffe") == "A1 E5"
  tab.click("Undo")
  tab.reload()
  expect pegs_with(tab, "water") == "E5" and pegs_with(tab, "giraffe") == "A1"
}

fn copy_dawn_1(tab: BrowserTab) {
  expect not tab.is_visible("Start from this puzzle")
  pick(tab, dawn_1)
  tab.click("Start from this puzzle")
}

test "a solved puzzle can be copied and changed, and stays as it was" {
  tab = open_tab("/")
  copy_dawn_1(tab)
  expect verdict(tab) == "Ready to play." and tab.count(css(".rival")) == 0
  use(tab, "Land", "F7")
  expect verdict(tab) == "There's another solution."
  expect points(tab, ".rival") == "600,300 300,200 500,600"
  expect tab.texts(css(".rivals li")) == ["G4 could stand on D3 and F7."]
  tab.click("Undo")
  use(tab, "Rock", "C1")
  expect verdict(tab) == "Ready to play."
  pick(tab, "A9 I1")
  expect verdict(tab) == "The rock on I1 removes no rival stance."

  tab.visit("/")
  expect pegs_with(tab, "rock") == "F7 F9" and tally(tab) == "4 of 4 drinking"
  tab.click("No. 1, choose a puzzle")
  expect tab.is_visible("Dawn 1, solved")
}

test "a puzzle can be copied just while its whole herd is drinking" {
  tab = open_tab("/")
  pick(tab, "{dawn_1} D4")
  expect tab.is_visible("Start from this puzzle")
  tab.click("Lift this giraffe")
  expect not tab.is_visible("Start from this puzzle")
}

test "a refused change to a copy isn't a step, so Undo brings back the draft before it" {
  tab = open_tab("/?draft")
  pick(tab, "I9")
  tab.click("Dawn")
  copy_dawn_1(tab)
  for (tool, name, reason) in [
    ("Water", "A3", "The giraffe at D4 would have a hoof in the water, on A3."),
    ("Land", "D4", "The giraffe at D4 would have its muzzle out of the water."),
    ("Rock", "B4", "The giraffe at D4 would cover a rock, on B4."),
  ] {
    use(tab, tool, name)
    expect status(tab) == reason and verdict(tab) == "Ready to play."
  }

  tab.type("Side", "8")
  expect status(tab) == "The giraffe at C6 would be off the bank." and tab.value("Side") == "9"
  tab.press("ctrl+z")
  expect pegs_with(tab, "water") == "I9" and verdict(tab) == "Stand a giraffe."
}

test "a draft with one solution may need a guess, or have an idle rock" {
  tab = open_tab("/?draft")
  tab.type("Side", "5")
  stand_in_pools(tab, trio)
  expect verdict(tab) == "There's one solution, but it needs a guess."
  use(tab, "Rock", "A1")
  expect verdict(tab) == "There's one solution, but it needs a guess."
  pick(tab, "B4")
  expect verdict(tab) == "The rock on A1 removes no rival stance."
  use(tab, "Land", "A1")
  expect verdict(tab) == "Ready to play."
}

test "if no rocks will do, the draft keeps the ones that it has" {
  tab = open_tab("/?draft")
  tab.type("Side", "5")
  stand_in_pools(tab, "A3 C1 C5, E3 D1 D5")
  use(tab, "Rock", "A1")
  tab.click("Place the rocks")
  expect status(tab) == "No rocks can make this herd a puzzle." and pegs_with(tab, "rock") == "A1"
}

test "nothing that's pressed at random breaks the draft" {
  set_time_limit(120s)
  tab = open_tab("/?draft")
  tab.type("Side", "5")
  stand_in_pools(tab, trio)
  tab.run_random_steps(120)
}
