import test_tabs { BrowserTab, css, open_blank_tab, open_tab, role }
import ./player { captions, click_each, mark, open_list, pegs_with, pick, status, tally }
import ./samples { dawn_1, first_save }

with test_tabs

test "each level opens its own puzzle, at an address that can be shared" {
  tab = open_tab("/")
  tab.click("Noon")
  expect tab.texts(css(".board .muzzle")) == ["4", "4", "4", "2", "3", "4"]
  tab.click("No. 1, choose a puzzle")
  tab.click("Noon 2")
  expect tally(tab) == "0 of 7 drinking" and tab.address() == "/?level=noon&puzzle=2"

  friend = open_tab(tab.address(), browser: "friend")
  expect friend.texts(css(".board .muzzle")) == tab.texts(css(".board .muzzle"))
}

test "pressing the level that's open keeps its puzzle" {
  tab = open_tab("/?level=noon&puzzle=7")
  tab.click("Noon")
  expect tab.address() == "/?level=noon&puzzle=7"
}

test "an address that names no puzzle opens the first" {
  tab = open_tab(each("/?level=noon&puzzle=31", "/?level=tea&puzzle=2", "/?level=dusk&puzzle=x"))
  expect tab.texts(css(".board .muzzle")) == ["3", "5", "3", "2"]
}

test "the address still names the puzzle after Back" {
  tab = open_tab("/")
  tab.visit("/?level=dawn&puzzle=1#top")
  tab.click("Noon")
  tab.back()
  expect tab.address() == "/?level=noon&puzzle=1" and tally(tab) == "0 of 6 drinking"
}

test "anywhere in the tab's history, the address gives a friend the puzzle that's on show" {
  tab = open_tab("/")
  for level in ["Noon", "Dusk"] {
    tab.visit("{tab.address()}#top")
    tab.click(level)
  }

  for is_back in [true, true, false, false] {
    if is_back { tab.back() } else { tab.forward() }
    friend = open_tab(tab.address(), browser: "friend")
    expect friend.texts(css(".board .muzzle")) == tab.texts(css(".board .muzzle"))
  }
}

test "giraffes and marks outlast a reload, and a visit to another puzzle" {
  tab = open_tab("/")
  pick(tab, "E6 D8 F8")
  mark(tab, "D4")
  tab.click("Cross out C1 and E1")
  tab.click("Night")
  tab.visit("/")
  expect tally(tab) == "0 of 9 drinking"
  tab.click("Dawn")
  expect tally(tab) == "1 of 4 drinking" and tab.texts(css(".mark-count")) == ["2"]
}

test "a half-made stance and the undo steps don't follow to another puzzle" {
  tab = open_tab("/?level=night&puzzle=1")
  pick(tab, "E5 B4 B6 I10 N14")
  tab.click("Dawn")
  expect status(tab) == "Pick a numbered muzzle." and tab.is_disabled("Undo")
  expect tab.count(css(".target[tabindex='0']")) == 1
}

test "the list shows what's solved and what's begun, and a level resumes where it was left" {
  tab = open_tab("/")
  pick(tab, dawn_1)
  tab.click("Next: Dawn 2")
  tab.click("No. 2, choose a puzzle")
  tab.click("Dawn 9")
  mark_the_first(tab)
  tab.click("Noon")
  tab.click("Dawn")
  tab.click("No. 9, choose a puzzle")
  expect tab.is_visible("Dawn 1, solved") and tab.is_visible("Dawn 9, begun")
  expect tab.is_visible("Dawn 2") and tab.has_text(css("dialog"), "You've solved 1 of 30.")
}

fn choose(tab: BrowserTab, title: Str) {
  open_list(tab)
  tab.click(css("dialog button[aria-label^='{title}']"))
}

fn mark_the_first(tab: BrowserTab) { mark(tab, pegs_with(tab, "giraffe").cut(' ').0) }

fn begin(tab: BrowserTab, title: Str) {
  choose(tab, title)
  mark_the_first(tab)
}

test "of several puzzles that are begun, a level resumes the last that was left, even with no move" {
  tab = open_tab("/")
  for title in ["Dawn 5", "Dawn 9", "Dawn 7"] { begin(tab, title) }
  tab.click("Noon")
  tab.click("Dawn")
  expect tab.address() == "/?level=dawn&puzzle=7"

  choose(tab, "Dawn 9")
  tab.click("Noon")
  tab.reload()
  tab.click("Dawn")
  expect tab.address() == "/?level=dawn&puzzle=9"
}

test "a puzzle that's left by following a link is resumed too" {
  tab = open_tab("/")
  for title in ["Dawn 5", "Dawn 9"] { begin(tab, title) }
  choose(tab, "Dawn 5")
  tab.visit("/?level=noon&puzzle=3")
  tab.click("Dawn")
  expect tab.address() == "/?level=dawn&puzzle=5"
}

type Arrival = by_the_list | by_a_link
type Exit = by_a_level | by_a_link | by_closing_the_tab

test "however a begun puzzle is reached and left, its level resumes there" {
  var tab = open_tab("/")
  for title in ["Dawn 5", "Dawn 9"] { begin(tab, title) }
  match Arrival.all[each(0..Arrival.all.size)] {
    :by_the_list => choose(tab, "Dawn 5")
    :by_a_link => tab.visit("/?level=dawn&puzzle=5")
  }

  match Exit.all[each(0..Exit.all.size)] {
    :by_a_level => tab.click("Noon")
    :by_a_link => tab.visit("/?level=noon&puzzle=3")
    :by_closing_the_tab => {
      tab.close()
      tab = open_tab("/?level=noon&puzzle=3")
    }
  }

  tab.click("Dawn")
  expect tab.address() == "/?level=dawn&puzzle=5"
}

test "two tabs on one puzzle keep in step, and neither undoes the other's work" {
  (one, two) = (open_tab("/"), open_tab("/"))
  pick(one, "E6 D8 F8")
  pick(two, "C6 B9 D9")
  expect tally(one) == "2 of 4 drinking" and one.is_disabled("Undo")

  // Work on another puzzle is left alone.
  one.click("Noon")
  pick(one, "F4 E1 C3")
  expect tally(two) == "2 of 4 drinking" and two.is_enabled("Undo")
}

// Saves work on Dawn 1 as another tab would, while this one is frozen and hears nothing.
fn save_unheard(tab: BrowserTab, pegs: Str) {
  other = open_tab("/", browser: "other")
  other.store(:unsent, "giraffes", tab.stored(:unsent, "giraffes"))
  pick(other, pegs)
  tab.store(:unsent, "giraffes", other.stored(:unsent, "giraffes"), is_heard: false)
}

test "a tab that missed another's move doesn't save over it" {
  tab = open_tab("/")
  save_unheard(tab, "C6 B9 D9")
  pick(tab, "E6 D8 F8")
  tab.reload()
  expect tally(tab) == "2 of 4 drinking"
}

test "whatever such a tab does next, it keeps the other's giraffe, and shows what's saved" {
  tab = open_tab("/")

  // This leaves something for each control to do.
  pick(tab, "E6 D8 F8")
  mark(tab, "E6 D4")
  tab.click("Cross out C1 and E1")
  tab.click("Undo")
  tab.click("Hint")
  save_unheard(tab, "C6 B9 D9")

  (pegs, controls) = each(
    ("D3 H1", ""),
    ("", "Mark every stance"),
    ("", "Show me"),
    ("", "Undo"),
    ("", "Redo"),
    ("", "Clear, Undo"),
    ("", "Noon, Dawn"),
    ("E6", "Lift this giraffe"),
    ("D4", "Erase these marks"),
    ("D4", "Cross out A3 and A5"),
    ("D4", "Stand on A3 and A5"),
  )
  pick(tab, pegs)
  click_each(tab, controls)
  fresh = open_tab("/")
  expect fresh.is_visible("C6, giraffe of area 3, standing on B9 and D9")
  expect tally(fresh) == tally(tab)
}

test "it says so if the giraffe that it missed is in the way" {
  tab = open_tab("/")
  save_unheard(tab, "G4 D3 H1")
  pick(tab, "D4 C1 E1")
  expect status(tab) == "That would overlap the giraffe at G4." and tally(tab) == "1 of 4 drinking"
}

test "it stands the ones by the work that it missed" {
  tab = open_tab("/")
  mark(tab, "D4 E6")
  save_unheard(tab, "G4 D3 H1 E6 D8 F8")
  tab.click("Stand the ones")
  expect status(tab) == "Stood D4." and tally(open_tab("/")) == "3 of 4 drinking"
}

test "work that can't be saved is held, with its undo steps, until there's room" {
  tab = open_tab("/")
  pick(tab, "E6 D8 F8")
  tab.set_storage_full(true)
  pick(tab, "C6 B9 D9 G4 D3 H1")
  tab.click("Undo")
  expect tally(tab) == "2 of 4 drinking" and tab.has_text(role(:alert), "couldn't be saved")
  tab.click("Noon")
  tab.set_storage_full(false)
  tab.click("Dawn")
  tab.reload()
  expect tally(tab) == "2 of 4 drinking"
}

test "play goes on if what's saved is damaged, or nothing more can be saved" {
  tab = open_tab("/")
  tab.store(:unsent, "giraffes", "\{oops")
  tab.reload()
  tab.set_storage_full(true)
  pick(tab, "E6 D8 F8 C6 B9 D9")
  expect tally(tab) == "2 of 4 drinking"
}

test "a tab that's reloaded keeps its own puzzle, whatever another has opened" {
  (one, two) = (open_tab("/"), open_tab("/"))
  two.click("Night")
  one.reload()
  expect tally(one) == "0 of 4 drinking" and one.address() == "/?level=dawn&puzzle=1"
}

test "an undo or a redo is saved too" {
  tab = open_tab("/")
  pick(tab, "E6 D8 F8 C6 B9 D9")
  tab.click("Undo")
  is_redone = each(false, true)
  if is_redone { tab.click("Redo") }
  tab.reload()
  expect tally(tab) == if is_redone { "2 of 4 drinking" } else { "1 of 4 drinking" }
}

test "a game that the first release saved still loads" {
  tab = open_blank_tab()
  tab.store(:local, "giraffes", first_save)
  tab.visit("/")
  expect tab.is_visible("E6, giraffe of area 2, standing on D8 and F8")
  pick(tab, "D4")
  expect captions(tab) == ["crossed out", "A3 and A5"]
  tab.click("No. 1, choose a puzzle")
  expect tab.is_visible("Dawn 3, solved") and tab.is_visible("Dawn 1, begun")
}

test "play goes on from that save, and leaves it as it was for a rollback" {
  tab = open_blank_tab()
  tab.store(:local, "giraffes", first_save)
  tab.visit("/")
  pick(tab, "C6 B9 D9")
  tab.reload()
  expect tally(tab) == "2 of 4 drinking" and tab.stored(:local, "giraffes") == first_save

  // Work that's cleared doesn't come back from it.
  tab.click("Clear")
  tab.reload()
  tab.click("No. 1, choose a puzzle")
  expect tab.is_visible("Dawn 3, solved") and tab.is_visible("Dawn 1")
}
