// Letting go of picks, in play and in the draft.
import test_tabs { css, open_tab }
import ./player { pegs_with, pick, status, tally, use }

with test_tabs

test "pressing the selected muzzle lets go of its hoof, and then of the giraffe" {
  tab = open_tab("/")
  pick(tab, "E6 D8 E6")
  expect tab.count(css(".first-hoof")) == 0 and tab.count(css(".muzzle.selected")) == 1
  pick(tab, "E6")
  expect tab.count(css(".muzzle.selected")) == 0
}

test "after a wrong second hoof, the first one stays until it's pressed again" {
  tab = open_tab("/")
  pick(tab, "E6 D8 G8 F8")
  expect tally(tab) == "1 of 4 drinking"
  pick(tab, "C6 A1 A1 B9 D9")
  expect tally(tab) == "2 of 4 drinking"
}

test "in the draft, pressing a hoof or the muzzle again lets go of one pick, as Escape does" {
  needs_a_hoof = "The muzzle is on E5. Pick a dry peg for one hoof."
  needs_a_muzzle = "Pick a peg in the water for a muzzle, or pick a giraffe."
  tab = open_tab("/?draft")
  use(tab, "Water", "E5")
  use(tab, "Giraffe", "E5 D7 D7")
  expect status(tab) == needs_a_hoof
  pick(tab, "D7 E5")
  expect status(tab) == needs_a_hoof
  pick(tab, "E5")
  expect status(tab) == needs_a_muzzle

  pick(tab, "E5 D7")
  tab.press("escape")
  expect status(tab) == needs_a_hoof
  tab.press("escape")
  expect status(tab) == needs_a_muzzle
  tab.click("Undo")
  expect pegs_with(tab, "water") == "" and tab.is_disabled("Undo")
}
