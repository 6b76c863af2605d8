// What's in view in windows of several sizes. These run in Chromium.
import test_tabs { BoundingBox, BrowserTab, css, open_blank_tab }
import ./player {
  captions, click_each, mark, pick, stand_in_pools, status, tally, target, use, verdict,
}
import ./samples { dozen, trio }

with test_tabs

data Screen { width: Int, height: Int }

const desktop = Screen { width: 1280, height: 800 }
const upright = Screen { width: 390, height: 700 }
const sideways = Screen { width: 844, height: 390 }

const windows = [
  (390, 700),
  (320, 480),
  (375, 553),
  (600, 620),
  (768, 1024),
  (568, 320),
  (667, 375),
  (844, 390),
  (800, 600),
  (1024, 520),
  (1280, 800),
][..].map(((width, height)) => Screen { width, height })

fn Screen.open(self, address: Str) -> BrowserTab {
  tab = open_blank_tab()
  tab.resize(@width, @height)
  tab.visit(address)
  tab
}

fn Screen.shows(self, box: BoundingBox) -> Bool {
  min(box.x, box.y) >= 0.0 and box.x + box.width <= F64(@width) and bottom(box) <= F64(@height)
}

fn bottom(box: BoundingBox) -> F64 { box.y + box.height }

// The list of toasts moves into an open dialog, even while it's empty.
const dialog_words = "dialog > :not(footer, .toasts)"

// Whether the help's button is in view, and all else in the help ends above it.
fn has_own_strip(tab: BrowserTab, screen: Screen) -> Bool {
  button = tab.bounding_box("Back to the water")
  screen.shows(button) and tab.bounding_boxes(css(dialog_words)).all(box => bottom(box) <= button.y)
}

test "the help's button has a strip of its own, and the last key can be read above it" {
  set_time_limit(120s)
  screen = each(desktop, upright)
  tab = screen.open("/")
  tab.click("How to play")
  expect has_own_strip(tab, screen)
  tab.scroll_by(css("dialog .words"), 0.0, 5000.0)
  expect has_own_strip(tab, screen)

  key = tab.bounding_boxes(css("dialog kbd")).last() else panic("the help lists the keys")
  words = tab.bounding_box(css("dialog > :has(kbd)"))
  expect words.y <= key.y and bottom(key) <= bottom(words)
}

test "no dialog has words beside or under its button, at any size or scroll" {
  set_time_limit(120s)
  screen = each(desktop, upright, sideways, Screen { width: 320, height: 480 })
  tab = screen.open("/")
  for opener in ["How to play", "No. 1, choose a puzzle"] {
    tab.click(opener)
    for _ in 0..4 {
      button = tab.bounding_box(css("dialog footer button"))
      expect tab.bounding_boxes(css(dialog_words)).all(box => bottom(box) <= button.y)
      tab.scroll_by(css("dialog :is(.words, .numbers)"), 0.0, 200.0)
    }

    tab.press("escape")
  }
}

test "the largest bank fits a small phone, and can be played by touch" {
  tab = open_blank_tab()
  tab.add_touch_screen()
  tab.resize(340, 700)
  tab.visit("/?level=night&puzzle=2")
  for name in "N4 N1 K4 K9".words() { tab.tap(target(name)) }
  tab.tap("Mark every stance")
  expect tally(tab) == "1 of 11 drinking" and not tab.overflows_horizontally(css("html"))
}

fn shows_every_peg(tab: BrowserTab, screen: Screen) -> Bool {
  tab.bounding_boxes(css(".target")).all(square => screen.shows(square))
}

test "on a phone, every peg is in view on opening, and while the last card is crossed out" {
  set_time_limit(120s)
  screen = each(upright, sideways)
  tab = screen.open("/?level=night&puzzle=1")
  expect tab.count(css(".target")) == 14 * 14 and shows_every_peg(tab, screen)
  if screen == upright { expect tab.bounding_box(css(".board")).width == 370.0 }
  mark(tab, "I10")
  expect tab.count(css(".marks li")) == 7

  tab.scroll_by(css(".marks"), 0.0, 5000.0)
  cross = css(".marks li:last-child .cross")
  expect screen.shows(tab.bounding_box(cross)) and shows_every_peg(tab, screen)
  tab.tap(cross)
  expect captions(tab)[6] == "crossed out" and shows_every_peg(tab, screen)
}

test "in any window, each card comes into view with every peg, and with what's said of it" {
  set_time_limit(120s)
  screen = windows[each(0..windows.size)]
  tab = screen.open("/?level=night&puzzle=1")
  expect shows_every_peg(tab, screen) and not tab.overflows_horizontally(css("html"))
  pick(tab, "I10")
  tab.press("m")

  // The keyboard goes down the cards and back up, and the page scrolls to follow it.
  tab.focus("Erase these marks")
  for key in List.filled(14, "tab") + List.filled(13, "shift+tab") {
    tab.press(key)
    control = tab.bounding_box(css(".marks li :focus"))
    (bank, words) = (tab.bounding_box(css(".board")), tab.bounding_box(css(".status-card p")))
    expect screen.shows(control) and screen.shows(bank) and screen.shows(words)
    expect not control.overlaps(bank)
      and not control.overlaps(tab.bounding_box(css(".status-card")))
    expect not words.overlaps(bank)
  }
}

test "a window with no room for both, as at 400% zoom, keeps a wide bank and scrolls past it" {
  set_time_limit(120s)
  tab = Screen { width: 320, height: 256 }.open("/")
  expect tab.bounding_box(css(".board")).width == 300.0
  mark(tab, "D4")
  tab.click("Cross out C7 and E7")
  expect tab.texts(css(".mark-count")) == ["3"]
}

test "in any window, every tool's label can be read whole, and nothing scrolls sideways" {
  set_time_limit(120s)
  screen = windows[each(0..windows.size)]
  tab = screen.open("/")
  expect tab.count(css(".tools button")) == 6 and not tab.overflows_horizontally(css("html"))
  for place in 1..=6 {
    expect not tab.overflows_horizontally(css(".tools button:nth-child({place})"))
  }
}

test "on a phone, every peg and the status stay in view while the ones are stood" {
  set_time_limit(120s)
  (screen, tab) = (each(upright, sideways), open_blank_tab())
  tab.add_touch_screen()
  tab.resize(screen.width, screen.height)
  tab.visit("/")
  mark(tab, "D4 G4 C6 E6")
  for said in ["Stood G4 and E6.", "Stood D4.", "Every giraffe is drinking."] {
    tab.tap("Stand the ones")
    (bank, words) = (tab.bounding_box(css(".board")), tab.bounding_box(css(".status-card p")))
    expect status(tab) == said and screen.shows(words) and not words.overlaps(bank)
    expect shows_every_peg(tab, screen) and not tab.overflows_horizontally(css("html"))
  }
}

test "on a phone, every peg and the status stay in view when one press stands eleven giraffes" {
  set_time_limit(120s)
  screen = each(upright, sideways)
  tab = screen.open("/?draft")
  tab.type("Side", "14")
  stand_in_pools(tab, dozen)
  click_each(tab, "Place the rocks, Play it, Pencil")
  pick(tab, dozen.cut_last(',').0.replace(",", ""))
  tab.click("Stand the ones")
  expect status(tab) == "Stood G1, C2, L4, H5, E6, J6, A9, J9, D11, M11 and J12."
  expect shows_every_peg(tab, screen) and screen.shows(tab.bounding_box(css(".status-card p")))
}

// Whether the verdict is in view with every peg, and neither covers the other.
fn shows_the_draft(tab: BrowserTab, screen: Screen) -> Bool {
  (bank, said) = (tab.bounding_box(css(".board")), tab.bounding_box(css(".verdict")))
  screen.shows(bank) and screen.shows(said) and not said.overlaps(bank)
}

test "on a phone, every peg and the verdict stay in view while any of the draft's tools is pressed" {
  set_time_limit(120s)
  (screen, tab) = (each(upright, sideways), open_blank_tab())
  tab.add_touch_screen()
  tab.resize(screen.width, screen.height)
  tab.visit("/")
  tab.tap("Set your own")
  tab.type("Side", "14")
  stand_in_pools(tab, dozen)
  expect verdict(tab) == "There's another solution." and shows_the_draft(tab, screen)
  for (name, tool) in [
    ("", "Water"),
    ("A1", "Land"),
    ("", "Rock"),
    ("", "Place the rocks"),
    ("", "Copy link"),
    ("", "Giraffe"),
    ("C2", "Move muzzle"),
    ("", "Remove"),
    ("", "Undo"),
    ("", "Redo"),
    ("", "Start afresh"),
  ] {
    if not name.is_empty() { tab.tap(target(name)) }
    tab.tap(tool)
    expect shows_the_draft(tab, screen) and shows_every_peg(tab, screen)
  }
}

test "in any window, each of the draft's tools comes into view with the bank and the verdict" {
  set_time_limit(120s)
  screen = windows[each(0..windows.size)]
  tab = screen.open("/?draft")
  tab.type("Side", "5")
  stand_in_pools(tab, trio)
  use(tab, "Water", "B5")
  expect status(tab).starts_with("The giraffe at C3") and verdict(tab).ends_with("needs a guess.")
  expect not tab.overflows_horizontally(css("html"))
  tab.focus("Water")
  for key in List.filled(7, "tab") + List.filled(7, "shift+tab") {
    tab.press(key)
    control = tab.bounding_box(css(".tools :focus"))
    expect screen.shows(control) and shows_the_draft(tab, screen)
    expect not control.overlaps(tab.bounding_box(css(".status-card")))
  }

  tab.scroll_by(css(".tools"), 0.0, 5000.0)
  expect shows_the_draft(tab, screen)
}

test "a shared puzzle fits the smallest phone, and a long list of them scrolls above its button" {
  set_time_limit(120s)
  screen = Screen { width: 320, height: 480 }
  codes = List.filled_by(12, i => "ed{"0".repeat(23 - i)}1{"0".repeat(i)}")
  tab = screen.open("/?b={codes[0]}")
  expect shows_every_peg(tab, screen) and not tab.overflows_horizontally(css("html"))
  lines = codes.map(code => code + ` true {"standing":[],"marks":[]}`)
  tab.store(:unsent, "giraffes.shared", lines.join("\n"))
  tab.click("Shared puzzles")
  tab.click("Forget puzzle 12")
  button = tab.bounding_box("Close")
  expect screen.shows(button) and bottom(tab.bounding_box(css("dialog .words"))) <= button.y
  expect tab.count(css("dialog li")) == 11 and tab.count(css("dialog :focus")) == 1
  expect not tab.overflows_horizontally(css("dialog .words"))
}
