// What the page makes of a save that's damaged.
import test_tabs { BrowserTab, css, open_blank_tab, open_tab }
import ./player { dawn_1, pick, tally }

with test_tabs

const warning = "Some of your saved work couldn't be read."

// Solves Dawn 1, stands one giraffe in Noon 1 and then one in Dawn 2, and gives what's saved.
fn play_three(tab: BrowserTab) -> Text {
  pick(tab, dawn_1)
  tab.click("Noon")
  pick(tab, "H6 J5 J7")
  tab.click("Dawn")
  pick(tab, "A5 C3 C7")
  tab.stored(:unsent, "giraffes") else panic("each move is saved")
}

fn tally_of(tab: BrowserTab, level: Str, number: Int) -> Text {
  tab.visit("/?level={level}&puzzle={number}")
  tally(tab)
}

test "a bad value in one puzzle's work costs only that work" {
  tab = open_tab("/")
  damaged = play_three(tab).replace(`"muzzle":{"x":7,"y":5}`, `"muzzle":{"x":55,"y":5}`)
  tab.store(:unsent, "giraffes", damaged, is_heard: each(false, true))
  tab.visit("/")
  expect tally(tab) == "1 of 5 drinking" and tab.is_visible(warning)

  pick(tab, "E5 D3 F3")
  tab.reload()
  expect tally(tab) == "2 of 5 drinking" and not tab.is_visible(warning)
  expect tab.stored(:unsent, "giraffes.unread") == damaged
  expect tally_of(tab, "noon", 1) == "0 of 6 drinking"
  expect tally_of(tab, "dawn", 1) == "4 of 4 drinking"
  tab.click("No. 1, choose a puzzle")
  expect tab.is_visible("Dawn 1, solved")
}

test "a bad note of the latest puzzle and a bad tick cost no work, and no other tick" {
  tab = open_tab("/")
  damaged = play_three(tab)
    .replace(`"latest":{"level":"dawn","number":2}`, `"latest":{"level":"dawn","number":31}`)
    .replace(`"solved":[`, `"solved":[{"level":"teatime","number":1},`)
  tab.store(:unsent, "giraffes", damaged, is_heard: each(false, true))
  tab.visit("/")
  expect tally(tab) == "4 of 4 drinking" and tab.is_visible(warning)
  tab.click("No. 1, choose a puzzle")
  expect tab.has_text(css("dialog"), "You've solved 1 of 30.")
  expect tally_of(tab, "dawn", 2) == "1 of 5 drinking"
  expect tally_of(tab, "noon", 1) == "1 of 6 drinking"
}

const first_save: Str = embed "first_save.json"

test "text that can't be made out starts play afresh, even if the first release left a save" {
  tab = open_blank_tab()
  tab.store(:local, "giraffes", each(none, some(first_save)))
  tab.visit("/")
  tab.store(:unsent, "giraffes", `{oops`, is_heard: false)
  tab.visit("/")
  expect tally(tab) == "0 of 4 drinking" and tab.is_visible(warning)
  pick(tab, "E6 D8 F8")
  tab.reload()
  expect tally(tab) == "1 of 4 drinking" and not tab.is_visible(warning)
  expect tab.stored(:unsent, "giraffes.unread") == `{oops`
}

test "the first release's save is rescued too, and is never changed" {
  damaged = first_save.replace(`"solved": [`, `"solved": [7, `)
  tab = open_blank_tab()
  tab.store(:local, "giraffes", damaged)
  tab.visit("/")
  expect tally(tab) == "1 of 4 drinking" and tab.is_visible(warning)
  pick(tab, "C6 B9 D9")
  tab.reload()
  expect tally(tab) == "2 of 4 drinking" and not tab.is_visible(warning)
  tab.click("No. 1, choose a puzzle")
  expect tab.is_visible("Dawn 3, solved")
  expect tab.stored(:local, "giraffes") == damaged and tab.stored_keys(:local) == ["giraffes"]
}
