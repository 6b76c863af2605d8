// Opening and leaving puzzles.
import test_tabs { BrowserTab, css, open_tab }
import ./player { click_each, mark, open_list, pick, set_trio, tally }
import ./samples { lone_link, trio_link }

with test_tabs

const work_keys: List<Text> = ["giraffes", "giraffes.shared", "giraffes.draft"]

// Begins two of the 120 and two shared puzzles, and leaves a draft that's ready.
fn begin_everything(tab: BrowserTab) {
  set_trio(tab)
  for (address, muzzle) in [
    (Text(trio_link), "C3"),
    (Text(lone_link), "A1"),
    ("/?level=dawn&puzzle=1", "D4"),
    ("/?level=dawn&puzzle=2", "A5"),
  ] {
    tab.visit(address)
    mark(tab, muzzle)
  }
}

type Way = a_level | the_list | the_shared_list | the_draft | play_it | a_link | closing_a_tab

fn go(tab: BrowserTab, way: Way) {
  match way {
    :a_level => tab.click("Noon")
    :the_list => {
      tab.click("Dawn")
      open_list(tab)
      tab.click("Dawn 3")
    }
    :the_shared_list => {
      tab.click("Shared puzzles")
      tab.click(css("dialog li:last-child .open"))
    }
    :the_draft => tab.click("Set your own")
    :play_it => click_each(tab, "Set your own, Play it")
    :a_link => tab.visit("/?level=dawn&puzzle=4")
    :closing_a_tab => open_tab(tab.address()).close()
  }
}

// A window's view of the storage may be any age, so whatever it writes there could undo a move.
test "no way of opening or leaving a puzzle writes where work is kept, even if that's damaged" {
  set_time_limit(120s)
  tab = open_tab("/")
  begin_everything(tab)
  damaged = each(none, work_keys.get(0), work_keys.get(1), work_keys.get(2))
  if damaged is some(key) {
    tab.store(:unsent, key, "?" + (tab.stored(:unsent, key) else panic("it was saved")))
  }

  before = work_keys.map(key => tab.stored(:unsent, key))
  for way in Way.all {
    // A damaged draft opens blank, so there's nothing to play.
    if way == :play_it and damaged == "giraffes.draft" { continue }
    for from in ["/?level=dawn&puzzle=1", trio_link, "/?draft"] {
      tab.visit(from)
      go(tab, way)
      expect work_keys.map(key => tab.stored(:unsent, key)) == before
    }
  }
}

test "a move comes after the visits before it, and a visit after the moves before it" {
  (one, two) = (open_tab("/"), open_tab("/"))
  two.click("Noon")
  expect open_tab("/").address() == "/?level=noon&puzzle=1"
  pick(one, "E6 D8 F8")
  expect open_tab("/").address() == "/?level=dawn&puzzle=1"
  two.click("Dusk")
  expect open_tab("/").address() == "/?level=dusk&puzzle=1"
}

test "a visit keeps its format, and the bare address goes by it if the latest can't be read" {
  tab = open_tab("/")
  pick(tab, "E6 D8 F8")
  tab.click("Noon")
  expect tab.stored(:local, "giraffes.visits")
    == `[{"numbered":[{"level":"dawn","number":1},{"level":"noon","number":1}]}]`

  // The page is left for the draft, which notes nothing, before the save is damaged.
  tab.visit("/?draft")
  saved = tab.stored(:unsent, "giraffes") else panic("the move was saved")
  damaged = saved.replace(`"latest":{"level":"dawn"`, `"latest":{"level":"teatime"`)
  tab.store(:unsent, "giraffes", damaged, is_heard: false)
  tab.visit("/")
  expect tab.address() == "/?level=noon&puzzle=1"
  expect tab.is_visible("Some of your saved work couldn't be read.")
  tab.click("Dawn")
  expect tab.address() == "/?level=dawn&puzzle=1" and tally(tab) == "1 of 4 drinking"
}

test "damage to the visits costs no work, and the bare address opens the puzzle last played" {
  tab = open_tab("/")
  pick(tab, "E6 D8 F8")
  tab.click("Noon")
  tab.store(:local, "giraffes.visits", `[{oops`)
  tab.visit("/")
  expect tally(tab) == "1 of 4 drinking"
  tab.click("Dusk")
  tab.visit("/")
  expect tab.address() == "/?level=dusk&puzzle=1"
}
