// Sending a draft to a friend, and playing what's sent.
import test_tabs { BrowserTab, css, open_tab }
import ./player {
  pegs_with, pick, set_trio, solve_by_hints, stand_in_pools, status, tally, use, verdict,
}
import ./samples { dozen, trio, trio_link }

with test_tabs

const unsound = "That link isn't a sound puzzle."

fn offers_link(tab: BrowserTab) -> Bool {
  expect tab.is_visible("Play it") == tab.is_visible("Copy link")
  expect tab.is_visible("Link") == tab.is_visible("Copy link")
  tab.is_visible("Copy link")
}

test "only a ready draft offers its link" {
  tab = open_tab("/?draft")
  expect not offers_link(tab)
  set_trio(tab)
  expect offers_link(tab)
  for (tool, name, said) in [("Rock", "A1", "The rock"), ("Land", "B4", "There's one solution")] {
    use(tab, tool, name)
    expect verdict(tab).starts_with(said) and not offers_link(tab)
  }

  tab.type("Side", "9")
  expect verdict(tab) == "There's another solution." and not offers_link(tab)
}

test "a bank has one link, in whatever order it's built" {
  tab = open_tab("/")
  set_trio(tab, giraffes: each(trio, "E2 D4 C1, A3 C2 B1, C3 D5 B5"))
  tab.click("Copy link")
  expect tab.copied() == tab.value("Link") and tab.is_visible("The link is copied.")
  expect tab.value("Link").split('/').list()[3..] == [trio_link[1..]]
}

test "a friend's link opens the bank without its answer, and counts toward no level" {
  tab = open_tab(trio_link)
  expect tab.is_visible("Shared puzzle") and not tab.is_visible(unsound)
  expect tally(tab) == "0 of 3 drinking" and tab.count(css(".target")) == 25
  for muzzle in ["A3, giraffe of area 1½", "C3, giraffe of area 2", "E2, giraffe of area 2½"] {
    expect tab.is_visible("{muzzle}, waiting")
  }

  expect pegs_with(tab, "rock") == "B4" and pegs_with(tab, "water") == ""
  solve_by_hints(tab)
  expect tab.is_visible("The shared puzzle is solved!") and tab.address() == trio_link
  for level in ["Dawn", "Noon", "Dusk", "Night"] {
    tab.click(level)
    tab.click("No. 1, choose a puzzle")
    expect tab.has_text(css("dialog"), "You've solved 0 of 30.")
    tab.click("Close")
  }
}

test "an unsound link says so, and opens what the bare address would" {
  address = each(
    Text(trio_link[..trio_link.size - 1]),
    trio_link.replace("2", "0"),
    "/?b",
    "/?b=%ff%zz",
    "/?b=e&level=dusk&puzzle=3&draft",
  )
  tab = open_tab("/")
  tab.click("Noon")
  tab.visit(address)
  expect tab.is_visible(unsound) and tab.address() == "/?level=noon&puzzle=1"
  expect tally(tab) == "0 of 6 drinking"
}

test "a solved shared puzzle can start a draft, which has the same link" {
  tab = open_tab(trio_link)
  pick(tab, trio.replace(",", ""))
  tab.click("Start from this puzzle")
  expect tab.value("Link").ends_with(trio_link)
}

test "the largest herd takes no more giraffes, and is made ready, shared and played" {
  set_time_limit(120s)
  tab = open_tab("/?draft")
  tab.type("Side", "14")
  stand_in_pools(tab, dozen)
  expect verdict(tab) == "There's another solution."
  stand_in_pools(tab, "A1 B1 A2")
  expect status(tab) == "A herd has 12 giraffes at most."
  tab.click("Place the rocks")
  expect verdict(tab) == "Ready to play."
  rocks = pegs_with(tab, "rock")
  tab.click("Copy link")
  address = (tab.copied() else panic("it was copied")).cut_last('/').1 else panic("it has a path")
  expect address.size <= 300

  friend = open_tab("/{address}", browser: "friend")
  expect tally(friend) == "0 of 12 drinking" and pegs_with(friend, "rock") == rocks
  pick(friend, "C2")
  expect friend.texts(css(".field-guide li")) == [
    "6 by 1 12 by 0 apart",
    "3 by 2 6 by 0 apart",
    "3 by 2 4 by 0 apart",
    "6 by 1 2 by 0 apart",
    "4 by 2 6 by 6 apart",
    "4 by 2 2 by 2 apart",
  ]
  solve_by_hints(friend)
  expect tally(friend) == "12 of 12 drinking"
}
