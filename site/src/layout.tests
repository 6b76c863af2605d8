// What's in view in windows of several sizes. These run in Chromium.
import test_tabs { BoundingBox, BrowserTab, css, open_blank_tab }
import ./player { pick }

with test_tabs

data Screen { width: Int, height: Int }

const desktop = Screen { width: 1280, height: 800 }
const upright = Screen { width: 390, height: 700 }
const sideways = Screen { width: 844, height: 390 }

fn Screen.open(self, address: Str) -> BrowserTab {
  tab = open_blank_tab()
  tab.resize(@width, @height)
  tab.visit(address)
  tab
}

fn Screen.shows(self, box: BoundingBox) -> Bool {
  min(box.x, box.y) >= 0.0 and box.x + box.width <= F64(@width) and bottom(box) <= F64(@height)
}

fn bottom(box: BoundingBox) -> F64 { box.y + box.height }

// The list of toasts moves into an open dialog, even while it's empty.
const dialog_words = "dialog > :not(footer, .toasts)"

// Whether the help's button is in view, and all else in the help ends above it.
fn has_own_strip(tab: BrowserTab, screen: Screen) -> Bool {
  button = tab.bounding_box("Back to the water")
  screen.shows(button) and tab.bounding_boxes(css(dialog_words)).all(box => bottom(box) <= button.y)
}

test "the help's button has a strip of its own, and the last key can be read above it" {
  set_time_limit(120s)
  screen = each(desktop, upright)
  tab = screen.open("/")
  tab.click("How to play")
  expect has_own_strip(tab, screen)
  tab.scroll_by(css("dialog .words"), 0.0, 5000.0)
  expect has_own_strip(tab, screen)

  key = tab.bounding_boxes(css("dialog kbd")).last() else panic("the help lists the keys")
  words = tab.bounding_box(css("dialog > :has(kbd)"))
  expect words.y <= key.y and bottom(key) <= bottom(words)
}

test "no dialog has words beside or under its button, at any size or scroll" {
  set_time_limit(120s)
  screen = each(desktop, upright, sideways, Screen { width: 320, height: 480 })
  tab = screen.open("/")
  for opener in ["How to play", "No. 1, choose a puzzle"] {
    tab.click(opener)
    for _ in 0..4 {
      button = tab.bounding_box(css("dialog footer button"))
      expect tab.bounding_boxes(css(dialog_words)).all(box => bottom(box) <= button.y)
      tab.scroll_by(css("dialog :is(.words, .numbers)"), 0.0, 200.0)
    }

    tab.press("escape")
  }
}

fn shows_every_peg(tab: BrowserTab, screen: Screen) -> Bool {
  tab.bounding_boxes(css(".target")).all(square => screen.shows(square))
}

test "on a phone, every peg is in view on opening, and while the last card is crossed out" {
  set_time_limit(120s)
  screen = each(upright, sideways)
  tab = screen.open("/?level=night&puzzle=1")
  expect tab.count(css(".target")) == 14 * 14 and shows_every_peg(tab, screen)
  if screen == upright { expect tab.bounding_box(css(".board")).width == 370.0 }
  pick(tab, "I10")
  tab.click("Mark every stance")
  expect tab.count(css(".marks li")) == 7

  tab.scroll_by(css(".marks"), 0.0, 5000.0)
  cross = css(".marks li:last-child .cross")
  expect screen.shows(tab.bounding_box(cross)) and shows_every_peg(tab, screen)
  tab.tap(cross)
  expect tab.texts(css(".marks li small"))[6] == "crossed out" and shows_every_peg(tab, screen)
}

test "in any window, each card comes into view with every peg, and with what's said of it" {
  set_time_limit(120s)
  (width, height) = each(
    (390, 700),
    (320, 480),
    (375, 553),
    (600, 620),
    (768, 1024),
    (568, 320),
    (667, 375),
    (844, 390),
    (800, 600),
    (1024, 520),
    (1280, 800),
  )
  screen = Screen { width, height }
  tab = screen.open("/?level=night&puzzle=1")
  expect shows_every_peg(tab, screen) and not tab.overflows_horizontally(css("html"))
  pick(tab, "I10")
  tab.press("m")

  // The keyboard goes down the cards and back up, and the page scrolls to follow it.
  tab.focus("Erase these marks")
  for key in List.filled(14, "tab") + List.filled(13, "shift+tab") {
    tab.press(key)
    control = tab.bounding_box(css(".marks li :focus"))
    (bank, words) = (tab.bounding_box(css(".board")), tab.bounding_box(css(".status-card p")))
    expect screen.shows(control) and screen.shows(bank) and screen.shows(words)
    expect not control.overlaps(bank)
      and not control.overlaps(tab.bounding_box(css(".status-card")))
    expect not words.overlaps(bank)
  }
}

test "a window with no room for both, as at 400% zoom, keeps a wide bank and scrolls past it" {
  set_time_limit(120s)
  tab = Screen { width: 320, height: 256 }.open("/")
  expect tab.bounding_box(css(".board")).width == 300.0
  pick(tab, "D4")
  tab.click("Mark every stance")
  tab.click("Cross out C7 and E7")
  expect tab.texts(css(".mark-count")) == ["3"]
}
