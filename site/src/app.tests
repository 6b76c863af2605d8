// These play Dawn 1, whose solution is D4 A3 A5, G4 H1 D3, C6 B9 D9 and E6 D8 F8. It has rocks on
// F7 and F9.
import test_tabs { css, open_tab }
import ./player { mark, pick, points, status, tally }

with test_tabs

test "the example in README.md solves the first puzzle" {
  tab = open_tab("/?level=dawn&puzzle=1")
  pick(tab, "E6 D8 F8")
  expect tally(tab) == "1 of 4 drinking"
  pick(tab, "G4 D3 H1 D4 C1 E1")
  expect status(tab) == "That would overlap the giraffe at G4."
  tab.press("escape")
  pick(tab, "A3 A5 C6 B9 D9")
  expect tab.is_visible("Dawn 1 is solved!")
}

test "a muzzle and two hooves stand a giraffe on those pegs" {
  tab = open_tab("/")
  pick(tab, "G4 D3 H1")
  expect points(tab, ".board .giraffe polygon") == "600,300 700,0 300,200"
  expect tab.texts(css(".board .giraffe")) == ["5"]
  expect tab.texts(css(".board .muzzle")) == ["3", "3", "2"]
  expect tab.is_visible("G4, giraffe of area 5, standing on D3 and H1")
  expect tally(tab) == "1 of 4 drinking"
}

test "each mistake is refused, and explained" {
  (pegs, reason) = each(
    ("A1", "Pick a numbered muzzle first."),
    ("E6 E5", "E5 is in the water, and hooves stay on dry land."),
    ("E6 F7", "The rock on F7 is in the way."),
    ("E6 E7 E8", "Those three pegs are in line, so they make no triangle."),
    ("E6 D8 G8", "The muzzle has to be equally far from both hooves, and G8 is farther than D8."),
    ("E6 G8 D8", "The muzzle has to be equally far from both hooves, and G8 is farther than D8."),
    ("E6 C7 D8", "That triangle has an area of 1½, and this giraffe needs 2."),
    ("E6 C7 G7", "The rock on F7 is in the way."),
    ("G4 D3 F1", "That triangle has an area of 4, and this giraffe needs 5."),
    ("D4 B7 B1", "That triangle has an area of 6, and this giraffe needs 3."),
  )
  tab = open_tab("/")
  pick(tab, pegs)
  expect status(tab) == reason and tally(tab) == "0 of 4 drinking"
}

test "giraffes can't overlap or share a hoof" {
  tab = open_tab("/")
  pick(tab, "G4 D3 H1 C6 B3 D3")
  expect status(tab) == "The giraffe at G4 already has a hoof on D3."
  pick(tab, "D4 A3 G3")
  expect status(tab) == "That would overlap the giraffe at G4."
  expect tally(tab) == "1 of 4 drinking"
}

test "a giraffe can be moved, or pressed anywhere and lifted" {
  tab = open_tab("/")
  pick(tab, "D4 C1 E1 D4 A3 A5")
  expect points(tab, ".board .giraffe polygon") == "300,300 0,200 0,400"
  pick(tab, "B4")
  tab.click("Lift this giraffe")
  expect tally(tab) == "0 of 4 drinking" and tab.count(css(".board .giraffe")) == 0
}

test "a selected giraffe is said to be drinking until it's lifted" {
  tab = open_tab("/")
  pick(tab, "D4 A3 A5 D4")
  expect status(tab) == "This giraffe is drinking on A3 and A5. Pick two pegs to move it."
  tab.click("Lift this giraffe")
  expect status(tab) == "This giraffe's triangle needs an area of 3. Pick a dry peg for one hoof."
}

test "the prompt suits the selected giraffe, whether it's drinking, the pencil's on or a hoof is picked" {
  (is_drinking, is_penciling) = (each(false, true), each(false, true))
  tab = open_tab("/")

  // Another giraffe is drinking either way. G2 is under G4's.
  pick(tab, if is_drinking { "E6 D8 F8 G4 H1 D3 {each("G4", "G2")}" } else { "E6 D8 F8 G4" })
  if is_penciling { tab.click("Pencil") }
  expect status(tab).contains("is drinking on D3 and H1.") == (is_drinking and not is_penciling)
  expect status(tab).contains("needs an area of 5.") == (not is_drinking and not is_penciling)
  expect status(tab).contains("sketch a stance of area 5,") == is_penciling
  pick(tab, "A1")
  expect status(tab).starts_with("One hoof is on A1.")
}

test "the field guide shows the shapes of the selected giraffe's area" {
  tab = open_tab("/")
  pick(tab, "E6")
  expect tab.texts(css(".field-guide h3")) == ["Shapes of area 2"]
  expect tab.texts(css(".field-guide small"))
    == ["2 by 1", "4 by 0 apart", "2 by 1", "2 by 0 apart", "2 by 0", "2 by 2 apart"]
  expect points(tab, ".field-guide li:first-child polygon") == "200,0 0,100 400,100"
  pick(tab, "G4")
  expect tab.texts(css(".field-guide small"))
    == ["5 by 1", "2 by 0 apart", "3 by 1", "4 by 2 apart"]
}

test "nothing that's pressed at random breaks the page" {
  set_time_limit(120s)
  tab = open_tab("/")
  mark(tab, "D4")
  tab.run_random_steps(120)
}
