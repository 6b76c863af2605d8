// Two tabs that take turns, even if one misses the other's saves. sessions.tests generates more.
import test_tabs { BrowserTab, css, open_tab }
import ./player { click_each, mark, pegs_with, pick, status, tally }
import ./samples { trio_link }

with test_tabs

test "two tabs on one puzzle keep in step, and neither undoes the other's work" {
  (one, two) = (open_tab("/"), open_tab("/"))
  pick(one, "E6 D8 F8")
  pick(two, "C6 B9 D9")
  expect tally(one) == "2 of 4 drinking" and one.is_disabled("Undo")

  // Work on another puzzle is left alone.
  one.click("Noon")
  pick(one, "F4 E1 C3")
  expect tally(two) == "2 of 4 drinking" and two.is_enabled("Undo")
}

test "a tab that's reloaded keeps its own puzzle, whatever another has opened" {
  (one, two) = (open_tab("/"), open_tab("/"))
  two.click("Night")
  one.reload()
  expect tally(one) == "0 of 4 drinking" and one.address() == "/?level=dawn&puzzle=1"
}

// Saves work on Dawn 1 as another tab would, while this one is frozen and hears nothing.
fn save_unheard(tab: BrowserTab, pegs: Str) {
  other = open_tab("/", browser: "other")
  other.store(:unsent, "giraffes", tab.stored(:unsent, "giraffes"))
  pick(other, pegs)
  tab.store(:unsent, "giraffes", other.stored(:unsent, "giraffes"), is_heard: false)
}

test "a tab that missed another's move doesn't save over it" {
  tab = open_tab("/")
  save_unheard(tab, "C6 B9 D9")
  pick(tab, "E6 D8 F8")
  tab.reload()
  expect tally(tab) == "2 of 4 drinking"
}

test "whatever a tab does after missing another's move, it keeps that, and shows what's saved" {
  tab = open_tab("/")

  // This leaves something for each control to do.
  pick(tab, "E6 D8 F8")
  mark(tab, "E6 D4")
  tab.click("Cross out C1 and E1")
  tab.click("Undo")
  tab.click("Hint")
  save_unheard(tab, "C6 B9 D9")

  (pegs, controls) = each(
    ("D3 H1", ""),
    ("", "Mark every stance"),
    ("", "Show me"),
    ("", "Undo"),
    ("", "Redo"),
    ("", "Clear, Undo"),
    ("", "Noon, Dawn"),
    ("E6", "Lift this giraffe"),
    ("D4", "Erase these marks"),
    ("D4", "Cross out A3 and A5"),
    ("D4", "Stand on A3 and A5"),
  )
  pick(tab, pegs)
  click_each(tab, controls)
  fresh = open_tab("/")
  expect fresh.is_visible("C6, giraffe of area 3, standing on B9 and D9")
  expect tally(fresh) == tally(tab)
}

test "a tab that missed another's giraffe says so if it's in the way" {
  tab = open_tab("/")
  save_unheard(tab, "G4 D3 H1")
  pick(tab, "D4 C1 E1")
  expect status(tab) == "That would overlap the giraffe at G4." and tally(tab) == "1 of 4 drinking"
}

test "a tab that missed another's moves stands the ones by the work that's saved" {
  tab = open_tab("/")
  mark(tab, "D4 E6")
  save_unheard(tab, "G4 D3 H1 E6 D8 F8")
  tab.click("Stand the ones")
  expect status(tab) == "Stood D4." and tally(open_tab("/")) == "3 of 4 drinking"
}

test "a shared puzzle has pencil marks, undo and saved work, which two tabs share" {
  (one, two) = (open_tab(trio_link), open_tab(trio_link))
  pick(one, "C3 B5 D5")
  mark(one, "A3")
  pick(two, "E2 C1 D4")
  two.click("Undo")
  expect tally(one) == "1 of 3 drinking" and one.is_disabled("Undo")
  two.reload()
  expect tally(two) == "1 of 3 drinking" and two.count(css(".mark-count")) == 1
}

test "two tabs keep one draft, even if one misses the other's change" {
  (one, two) = (open_tab("/?draft"), open_tab("/?draft"))
  pick(one, "A1")
  pick(two, "B1")
  expect pegs_with(one, "water") == "A1 B1" and one.is_disabled("Undo")

  missed = (one.stored(:unsent, "giraffes.draft") else "").replace(`"x":1`, `"x":2`)
  two.store(:unsent, "giraffes.draft", missed, is_heard: false)
  pick(two, "E5")
  expect pegs_with(one, "water") == "A1 C1 E5" and pegs_with(two, "water") == "A1 C1 E5"
}
