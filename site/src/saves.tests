// Keeping work in the browser. Damage is in damage.tests, and a second tab in tabs.tests.
import test_tabs { css, open_blank_tab, open_tab, role }
import ./player { captions, mark, pegs_with, pick, tally, verdict }
import ./samples { first_save, trio_link }

with test_tabs

test "giraffes and marks outlast a reload, and a visit to another puzzle" {
  tab = open_tab("/")
  pick(tab, "E6 D8 F8")
  mark(tab, "D4")
  tab.click("Cross out C1 and E1")
  tab.click("Night")
  tab.visit("/")
  expect tally(tab) == "0 of 9 drinking"
  tab.click("Dawn")
  expect tally(tab) == "1 of 4 drinking" and tab.texts(css(".mark-count")) == ["2"]
}

test "an undo or a redo is saved" {
  tab = open_tab("/")
  pick(tab, "E6 D8 F8 C6 B9 D9")
  tab.click("Undo")
  is_redone = each(false, true)
  if is_redone { tab.click("Redo") }
  tab.reload()
  expect tally(tab) == if is_redone { "2 of 4 drinking" } else { "1 of 4 drinking" }
}

test "work that can't be saved is held, with its undo steps, until there's room" {
  tab = open_tab("/")
  pick(tab, "E6 D8 F8")
  tab.set_storage_full(true)
  pick(tab, "C6 B9 D9 G4 D3 H1")
  tab.click("Undo")
  expect tally(tab) == "2 of 4 drinking" and tab.has_text(role(:alert), "couldn't be saved")
  tab.click("Noon")
  tab.set_storage_full(false)
  tab.click("Dawn")
  tab.reload()
  expect tally(tab) == "2 of 4 drinking"
}

test "a draft that can't be saved is held until there's room" {
  tab = open_tab("/?draft")
  tab.set_storage_full(true)
  pick(tab, "A1 B1")
  tab.set_storage_full(false)
  pick(tab, "C1")
  tab.reload()
  expect pegs_with(tab, "water") == "A1 B1 C1"
}

test "work on a shared puzzle that there was no room for is saved once it's left" {
  tab = open_tab(trio_link)
  tab.set_storage_full(true)
  pick(tab, "C3 B5 D5")
  tab.set_storage_full(false)
  tab.click("Noon")
  tab.visit(trio_link)
  expect tally(tab) == "1 of 3 drinking"
}

test "a game that the first release saved still loads" {
  tab = open_blank_tab()
  tab.store(:local, "giraffes", first_save)
  tab.visit("/")
  expect tab.is_visible("E6, giraffe of area 2, standing on D8 and F8")
  pick(tab, "D4")
  expect captions(tab) == ["crossed out", "A3 and A5"]
  tab.click("No. 1, choose a puzzle")
  expect tab.is_visible("Dawn 3, solved") and tab.is_visible("Dawn 1, begun")
}

test "play goes on from the first release's save, and leaves that as it was for a rollback" {
  tab = open_blank_tab()
  tab.store(:local, "giraffes", first_save)
  tab.visit("/")
  pick(tab, "C6 B9 D9")
  tab.reload()
  expect tally(tab) == "2 of 4 drinking" and tab.stored(:local, "giraffes") == first_save

  // Work that's cleared doesn't come back from it.
  tab.click("Clear")
  tab.reload()
  tab.click("No. 1, choose a puzzle")
  expect tab.is_visible("Dawn 3, solved") and tab.is_visible("Dawn 1")
}

// `stet accept` doesn't record these two formats, since they have readers of their own.
test "a draft and a shared puzzle in the formats that have been released still load" {
  (a1, c1, a3) = (`{"x":0,"y":0}`, `{"x":2,"y":0}`, `{"x":0,"y":2}`)
  stance = `{"muzzle":` + a1 + `,"right":` + c1 + `,"left":` + a3 + "}"
  code = "ed" + "0".repeat(24)
  tab = open_tab("/")
  tab.store(
    :unsent,
    "giraffes.draft",
    `{"side":5,"water":[` + a1 + `],"rocks":[{"x":4,"y":4}],"herd":[` + stance + "]}",
  )
  tab.store(:unsent, "giraffes.shared", code + ` true {"standing":[` + stance + `],"marks":[]}`)
  tab.visit("/?draft")
  expect verdict(tab) == "The rock on E5 removes no rival stance." and tab.value("Side") == "5"
  tab.click("Shared puzzles")
  tab.click("Open puzzle 1: 1 giraffe, 5 by 5, solved")
  expect tally(tab) == "1 of 1 drinking" and tab.count(css(".toast")) == 0
}
