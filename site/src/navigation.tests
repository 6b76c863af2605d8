// Opening puzzles, by a button or an address, and where a level or the bare address resumes.
import test_tabs { BrowserTab, css, open_tab }
import ./player { mark, open_list, pegs_with, pick, set_trio, status, tally }
import ./samples { dawn_1, trio_link }

with test_tabs

test "each level opens its own puzzle, at an address that can be shared" {
  tab = open_tab("/")
  tab.click("Noon")
  expect tab.texts(css(".board .muzzle")) == ["4", "4", "4", "2", "3", "4"]
  tab.click("No. 1, choose a puzzle")
  tab.click("Noon 2")
  expect tally(tab) == "0 of 7 drinking" and tab.address() == "/?level=noon&puzzle=2"

  friend = open_tab(tab.address(), browser: "friend")
  expect friend.texts(css(".board .muzzle")) == tab.texts(css(".board .muzzle"))
}

test "pressing the level that's open keeps its puzzle" {
  tab = open_tab("/?level=noon&puzzle=7")
  tab.click("Noon")
  expect tab.address() == "/?level=noon&puzzle=7"
}

test "an address that names no puzzle opens the first" {
  tab = open_tab(each("/?level=noon&puzzle=31", "/?level=tea&puzzle=2", "/?level=dusk&puzzle=x"))
  expect tab.texts(css(".board .muzzle")) == ["3", "5", "3", "2"]
}

test "the address still names the puzzle after Back" {
  tab = open_tab("/")
  tab.visit("/?level=dawn&puzzle=1#top")
  tab.click("Noon")
  tab.back()
  expect tab.address() == "/?level=noon&puzzle=1" and tally(tab) == "0 of 6 drinking"
}

test "anywhere in the tab's history, the address gives a friend the puzzle that's on show" {
  tab = open_tab("/")
  for level in ["Noon", "Dusk"] {
    tab.visit("{tab.address()}#top")
    tab.click(level)
  }

  for is_back in [true, true, false, false] {
    if is_back { tab.back() } else { tab.forward() }
    friend = open_tab(tab.address(), browser: "friend")
    expect friend.texts(css(".board .muzzle")) == tab.texts(css(".board .muzzle"))
  }
}

test "a half-made stance and the undo steps don't follow to another puzzle" {
  tab = open_tab("/?level=night&puzzle=1")
  pick(tab, "E5 B4 B6 I10 N14")
  tab.click("Dawn")
  expect status(tab) == "Pick a numbered muzzle." and tab.is_disabled("Undo")
  expect tab.count(css(".target[tabindex='0']")) == 1
}

test "the list shows what's solved and what's begun, and a level resumes where it was left" {
  tab = open_tab("/")
  pick(tab, dawn_1)
  tab.click("Next: Dawn 2")
  tab.click("No. 2, choose a puzzle")
  tab.click("Dawn 9")
  mark_the_first(tab)
  tab.click("Noon")
  tab.click("Dawn")
  tab.click("No. 9, choose a puzzle")
  expect tab.is_visible("Dawn 1, solved") and tab.is_visible("Dawn 9, begun")
  expect tab.is_visible("Dawn 2") and tab.has_text(css("dialog"), "You've solved 1 of 30.")
}

fn choose(tab: BrowserTab, title: Str) {
  open_list(tab)
  tab.click(css("dialog button[aria-label^='{title}']"))
}

fn mark_the_first(tab: BrowserTab) { mark(tab, pegs_with(tab, "giraffe").cut(' ').0) }

fn begin(tab: BrowserTab, title: Str) {
  choose(tab, title)
  mark_the_first(tab)
}

test "of several puzzles that are begun, a level resumes the last that was left, even with no move" {
  tab = open_tab("/")
  for title in ["Dawn 5", "Dawn 9", "Dawn 7"] { begin(tab, title) }
  tab.click("Noon")
  tab.click("Dawn")
  expect tab.address() == "/?level=dawn&puzzle=7"

  choose(tab, "Dawn 9")
  tab.click("Noon")
  tab.reload()
  tab.click("Dawn")
  expect tab.address() == "/?level=dawn&puzzle=9"
}

test "a level resumes at a puzzle that was left by following a link" {
  tab = open_tab("/")
  for title in ["Dawn 5", "Dawn 9"] { begin(tab, title) }
  choose(tab, "Dawn 5")
  tab.visit("/?level=noon&puzzle=3")
  tab.click("Dawn")
  expect tab.address() == "/?level=dawn&puzzle=5"
}

type Arrival = by_the_list | by_a_link
type Exit = by_a_level | by_a_link | by_closing_the_tab

test "however a begun puzzle is reached and left, its level resumes there" {
  var tab = open_tab("/")
  for title in ["Dawn 5", "Dawn 9"] { begin(tab, title) }
  match Arrival.all[each(0..Arrival.all.size)] {
    :by_the_list => choose(tab, "Dawn 5")
    :by_a_link => tab.visit("/?level=dawn&puzzle=5")
  }

  match Exit.all[each(0..Exit.all.size)] {
    :by_a_level => tab.click("Noon")
    :by_a_link => tab.visit("/?level=noon&puzzle=3")
    :by_closing_the_tab => {
      tab.close()
      tab = open_tab("/?level=noon&puzzle=3")
    }
  }

  tab.click("Dawn")
  expect tab.address() == "/?level=dawn&puzzle=5"
}

test "a level resumes at the puzzle that was left for the draft or a shared one" {
  tab = open_tab("/")
  for number in [5, 9] {
    tab.visit("/?level=dawn&puzzle={number}")
    tab.click("Hint")
    tab.click(css(".status-card .primary"))
  }

  tab.visit("/?level=dawn&puzzle=5")
  set_trio(tab)
  if each(false, true) { tab.click("Play it") }
  tab.click("Dawn")
  expect tab.address() == "/?level=dawn&puzzle=5"
}

test "the bare address resumes a shared puzzle just while it's the latest" {
  tab = open_tab("/")
  set_trio(tab)
  tab.click("Play it")
  pick(tab, "C3 B5 D5")
  tab.visit("/")
  expect tally(tab) == "1 of 3 drinking" and tab.address() == trio_link

  tab.click("Set your own")
  tab.click("Start afresh")
  pick(tab, "A1")
  tab.visit("/")
  expect tally(tab) == "1 of 3 drinking" and pegs_with(tab, "giraffe") == "E2 A3 C3"
  expect pegs_with(tab, "rock") == "B4" and pegs_with(tab, "water") == ""

  tab.click("Dawn")
  tab.visit("/")
  expect tally(tab) == "0 of 4 drinking"
}

test "a shared puzzle with no move is the latest if it's opened by Play it, but not by its link" {
  tab = open_tab(trio_link)
  tab.visit("/")
  expect tab.address() == "/?level=dawn&puzzle=1"

  set_trio(tab)
  tab.click("Play it")
  tab.visit("/")
  expect tab.address() == trio_link and tally(tab) == "0 of 3 drinking"
  tab.click("Shared puzzles")
  expect tab.has_text(css("dialog"), "None yet.")
}
