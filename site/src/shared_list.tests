import test_tabs { BrowserTab, css, open_tab }
import ./player { pick, solve_by_hints, tally }
import ./samples { lone_link, trio_link }

with test_tabs

fn listed(tab: BrowserTab) -> List<Text> {
  tab.click("Shared puzzles")
  rows = tab.texts(css("dialog li .open"))
  expect tab.count(css("dialog .tick")) == rows.count(row => row.ends_with("solved"))
  expect tab.has_text(css("dialog"), "None yet.") == rows.is_empty()
  tab.click("Close")
  rows
}

test "the list has the shared puzzles that are begun or solved, latest first, and opens one" {
  tab = open_tab(trio_link)
  expect listed(tab).is_empty()
  pick(tab, "C3 B5 D5")
  tab.visit(lone_link)
  expect listed(tab) == ["3 giraffes, 5 by 5 begun"]
  solve_by_hints(tab)
  tab.click("Clear")
  expect listed(tab) == ["1 giraffe, 6 by 6 solved", "3 giraffes, 5 by 5 begun"]

  tab.click(each("Set your own", "Noon"))
  tab.click("Shared puzzles")
  tab.click("Open puzzle 2: 3 giraffes, 5 by 5, begun")
  expect tally(tab) == "1 of 3 drinking" and tab.address() == trio_link
  solve_by_hints(tab)
  expect listed(tab) == ["3 giraffes, 5 by 5 solved", "1 giraffe, 6 by 6 solved"]
}

test "a begun puzzle that's opened by its link and left is the latest" {
  tab = open_tab(trio_link)
  pick(tab, "C3 B5 D5")
  tab.visit(lone_link)
  solve_by_hints(tab)
  tab.visit(trio_link)
  tab.visit("/")
  expect tab.address() == trio_link and listed(tab)[0] == "3 giraffes, 5 by 5 begun"
}

test "each listed puzzle has a picture of its bank" {
  tab = open_tab(trio_link)
  pick(tab, "C3 B5 D5")
  tab.click("Shared puzzles")
  expect tab.attribute(css(".thumbnail .{each("water", "muzzles")}"), "d") == "M4 1h0M0 2h0M2 2h0"
  expect tab.attribute(css(".thumbnail .rocks"), "d") == "M1 3h0"
}

test "a puzzle that's forgotten stays so, whether it's open here, in another tab or nowhere" {
  tab = open_tab(lone_link)
  solve_by_hints(tab)
  tab.visit(trio_link)
  pick(tab, "C3 B5 D5")
  other = open_tab(each("/?level=noon&puzzle=1", trio_link))
  if each(false, true) { tab.click("Set your own") }
  tab.click("Shared puzzles")
  tab.click("Forget puzzle 1")
  tab.click("Close")
  expect tab.is_disabled("Undo") and listed(other) == ["1 giraffe, 6 by 6 solved"]

  other.close()
  tab.visit("/")
  expect tab.address() == "/?level=dawn&puzzle=1" and listed(tab) == ["1 giraffe, 6 by 6 solved"]
  tab.visit(trio_link)
  expect tally(tab) == "0 of 3 drinking"
}

test "a listed code that's been altered into no puzzle doesn't open" {
  tab = open_tab(trio_link)
  pick(tab, "C3 B5 D5")
  tab.click("Noon")
  saved = tab.stored(:unsent, "giraffes.shared") else ""
  tab.store(:unsent, "giraffes.shared", saved.replace("d0002", "d0000"))
  tab.click("Shared puzzles")
  tab.click(css("dialog .open"))
  expect tab.is_visible("That link isn't a sound puzzle.") and tally(tab) == "0 of 6 drinking"
}
