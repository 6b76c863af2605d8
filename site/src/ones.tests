// "Stand the ones", in the page. On Dawn 1, D4, G4, C6 and E6 have 4, 1, 3 and 1 stances.
import test_tabs { BrowserTab, css, open_tab }
import ./player {
  captions, click_each, mark, pegs_with, pick, solve_by_hints, status, tally, verdict,
}
import ./samples { five_link, trio_link }

with test_tabs

const button = "Stand the ones"

fn counts(tab: BrowserTab) -> Text { tab.texts(css(".mark-count")).join(" ") }

fn is_penciling(tab: BrowserTab) -> Bool { tab.attribute("Pencil", "aria-pressed") == "true" }

fn after_first_press() -> BrowserTab {
  tab = open_tab("/")
  mark(tab, "D4 G4 C6 E6")
  tab.click(button)
  tab
}

test "standing the ones goes by the marks alone, one round to a press, and can solve the puzzle" {
  tab = open_tab("/")
  blank = tab.screen()
  tab.press("s")
  expect tab.is_disabled(button) and tab.screen() == blank

  mark(tab, "D4 G4 C6 E6")
  tab.click(button)
  expect status(tab) == "Stood G4 and E6." and tally(tab) == "2 of 4 drinking"
  expect counts(tab) == "1 2" and not is_penciling(tab)
  tab.click(button)
  expect status(tab) == "Stood D4."
  tab.click(button)
  expect status(tab) == "Every giraffe is drinking." and tab.is_disabled(button)
  expect tab.is_visible("That's 1 of the 30 Dawn puzzles.")
  tab.reload()
  tab.click("No. 1, choose a puzzle")
  expect tab.has_text(css("dialog"), "You've solved 1 of 30.")
}

test "standing the ones is one step to undo, and is saved" {
  tab = open_tab("/")
  mark(tab, "D4 G4 C6 E6")
  before = tab.stored(:unsent, "giraffes")
  tab.click(button)
  expect tally(open_tab("/")) == "2 of 4 drinking"
  tab.click("Undo")
  expect tally(tab) == "0 of 4 drinking" and counts(tab) == "4 1 3 1"
  expect before is not none and tab.stored(:unsent, "giraffes") == before
  tab.click("Redo")
  expect tally(tab) == "2 of 4 drinking"
  tab.reload()
  expect tally(tab) == "2 of 4 drinking"
}

test "standing the ones stands a giraffe on a wrong mark too, and leaves the pencil on" {
  tab = open_tab("/")
  tab.click("Pencil")
  pick(tab, "D4 C1 E1")
  tab.press("s")
  expect status(tab) == "Stood D4."
  expect tab.is_visible("D4, giraffe of area 3, standing on C1 and E1")
  expect is_penciling(tab) and tab.count(css(".muzzle.selected")) == 0
  pick(tab, "D4 A3 A5")
  expect tab.count(css(".lines polygon")) == 1 and tab.is_disabled(button)
}

test "standing the ones puts a hint away, and leaves crossed-out marks as they are" {
  tab = open_tab("/")
  mark(tab, "C6")
  for place in 1..=3 { tab.click(css(".marks li:nth-child({place}) .cross")) }
  expect counts(tab) == "0" and tab.is_disabled(button)
  tab.click("Cross out B9 and D9")
  tab.click("Hint")
  expect tab.is_visible("Show me")
  tab.click(button)
  expect status(tab) == "Stood C6." and not tab.is_visible("Show me")
  expect pegs_with(tab, "standing") == "C6" and pegs_with(tab, "standing on B9 and D9") == "C6"
  pick(tab, "C6")
  expect captions(tab) == ["crossed out", "crossed out", "standing"]
}

test "the status names the ones that stood, in reading order" {
  tab = open_tab("/?level=dawn&puzzle=2")
  tab.click("Pencil")
  pick(tab, "I6 F7 H9 A5 C3 C7 D4 C8 E8")
  tab.click(button)
  expect status(tab) == "Stood D4, A5 and I6." and tally(tab) == "3 of 5 drinking"
  pick(tab, "E5")
  expect status(tab).starts_with("Pick two hooves to sketch a stance of area 2,")
}

test "the ones can be stood in a shared puzzle, and not in the draft" {
  tab = open_tab(trio_link)
  mark(tab, "E2 A3 C3")
  tab.click(button)
  expect status(tab) == "Stood E2 and A3."
  tab.click(button)
  expect tab.is_visible("The shared puzzle is solved!") and tally(tab) == "3 of 3 drinking"

  // Another tab leaves the puzzle with a one, which S would stand if it were heard.
  tab.click("Start from this puzzle")
  other = open_tab(trio_link)
  pick(other, "C3")
  other.click("Lift this giraffe")
  draft = tab.screen()
  tab.press("s")
  expect verdict(tab) == "Ready to play." and not tab.is_visible(button) and tab.screen() == draft
  expect tally(other) == "2 of 3 drinking" and other.is_enabled(button)
}

test "standing the ones does no looking ahead" {
  tab = open_tab(five_link)
  mark(tab, "G1 C2 C5 G5 H8")
  tab.click(button)
  expect status(tab) == "Stood G1 and H8." and counts(tab) == "4 2 5" and tab.is_disabled(button)
  solve_by_hints(tab)
  expect tally(tab) == "5 of 5 drinking"
}

test "of two ones that clash, the status names only the one that stood, and the other shows 0" {
  tab = open_tab("/")
  tab.click("Pencil")
  pick(tab, "G4 D3 H1 D4 C1 E1")
  expect counts(tab) == "1 1"
  if each(false, true) { tab.click(button) } else { tab.press("s") }
  expect status(tab) == "Stood D4." and counts(tab) == "0" and tab.is_disabled(button)
  expect tally(tab) == "1 of 4 drinking"
  pick(tab, "G4")
  expect captions(tab) == ["D4 blocks it"]
}

test "with no ones, S keeps a hoof, a refusal, a hint and what could be redone" {
  tab = open_tab("/")
  pick(tab, "E6 D8 F8")
  tab.click("Undo")
  pick(tab, "D4 A3 A1")
  if each(false, true) { tab.click("Hint") }
  before = tab.screen()
  tab.press("s")
  expect tab.screen() == before and tab.is_enabled("Redo")
}

test "the names of the ones that stood stay through keys that pick and change nothing" {
  tab = open_tab("/")
  mark(tab, "G4")
  for key in ["s", "s", "m", "backspace", "escape", "ctrl+shift+z", "right"] {
    tab.press(key)
    expect status(tab) == "Stood G4."
  }
}

test "the names of the ones that stood go at the next pick or change, and don't come back" {
  (pegs, controls) = each(
    ("D4 D4", ""),
    ("G4 G4", ""),
    ("", "Pencil"),
    ("", "Undo"),
    ("", "Undo, Redo"),
    ("", "Clear"),
    ("", "Noon"),
    ("", "Set your own, Dawn"),
  )
  tab = after_first_press()
  pick(tab, pegs)
  click_each(tab, controls)
  expect status(tab) == "Pick a numbered muzzle."
}

test "the names of the ones that stood go when another tab changes the work" {
  tab = after_first_press()
  open_tab("/").press("s")
  expect status(tab) == "Pick a numbered muzzle." and tally(tab) == "3 of 4 drinking"
}

test "holding S down is one press" {
  tab = open_tab("/")
  mark(tab, "D4 G4 C6 E6")
  tab.key_down("s")
  for _ in 0..2 { tab.key_repeat("s") }
  tab.key_up("s")
  expect status(tab) == "Stood G4 and E6."
  tab.press("s")
  expect status(tab) == "Stood D4."
}

test "a double click stands the ones twice, and is two steps to undo" {
  tab = open_tab("/")
  mark(tab, "D4 G4 C6 E6")
  tab.double_click(button)
  expect status(tab) == "Stood D4." and tally(tab) == "3 of 4 drinking"
  tab.click("Undo")
  expect tally(tab) == "2 of 4 drinking"
}

test "the help explains standing the ones and lists its key, which waits meanwhile" {
  tab = open_tab("/")
  mark(tab, "G4")
  tab.click("How to play")
  expect tab.has_text(css("dialog"), "Stand the ones stands each that shows 1 on that mark")
  expect tab.texts(css("dialog kbd")).has("S")
  tab.press("s")
  tab.click("Back to the water")
  expect tally(tab) == "0 of 4 drinking"
}
