// What the page tests do and read, in a player's terms.
import test_tabs { BrowserTab, css }
import ./samples { trio }
import ./sketches { peg }

pub fn target(name: Str) -> Text {
  it = peg(name)
  css("#peg-{it.x}-{it.y}")
}

// Presses some pegs in turn, such as "D4 A3 A5".
pub fn pick(tab: BrowserTab, names: Str) {
  for name in names.words() { tab.click(target(name)) }
}

// Presses some controls in turn, such as "Clear, Undo".
pub fn click_each(tab: BrowserTab, labels: Str) {
  if labels.is_empty() { return }
  for label in labels.split_text(", ") { tab.click(label) }
}

// Opens the list of the level's puzzles.
pub fn open_list(tab: BrowserTab) { tab.click(css("button[aria-label$='choose a puzzle']")) }

// Marks every stance of each of these giraffes.
pub fn mark(tab: BrowserTab, muzzles: Str) {
  for muzzle in muzzles.words() {
    pick(tab, muzzle)
    tab.click("Mark every stance")
  }
}

pub fn status(tab: BrowserTab) -> Text { tab.texts(css(".status-card [role=status]")).join("") }

pub fn tally(tab: BrowserTab) -> Text { tab.texts(css(".status-card h2")).join("") }

// What's written under each of the selected giraffe's marks.
pub fn captions(tab: BrowserTab) -> List<Text> { tab.texts(css(".marks li small")) }

// The corners of the one polygon that matches, in the drawing's units.
pub fn points(tab: BrowserTab, selector: Str) -> Text? { tab.attribute(css(selector), "points") }

pub fn verdict(tab: BrowserTab) -> Text { tab.texts(css(".verdict")).join("") }

// Takes up one of the draft's tools, and presses some pegs with it.
pub fn use(tab: BrowserTab, tool: Str, names: Str) {
  tab.click(tool)
  pick(tab, names)
}

// The names of the pegs on show that have a label such as ", water", in reading order.
pub fn pegs_with(tab: BrowserTab, label: Str) -> Text {
  selector = ".target[aria-label*='{label}']"
  List
    .filled_by(tab.count(css(selector)), i => {
      found = tab.attribute(css(".target:nth-child({i + 1} of {selector})"), "aria-label")
      Text((found else panic("each peg has a label")).cut(',').0)
    })
    .join(" ")
}

// Stands giraffes in the draft, each in a pool of its own. They're written as "A1 C1 A3, E5 D7 F7".
pub fn stand_in_pools(tab: BrowserTab, giraffes: Str) {
  use(tab, "Water", giraffes.split_text(", ").list().map(it => it.cut(' ').0).join(" "))
  use(tab, "Giraffe", giraffes.replace(",", ""))
}

// Sets the trio in the draft, with the rock that makes it ready.
pub fn set_trio(tab: BrowserTab, giraffes: Str = trio) {
  tab.click("Set your own")
  tab.type("Side", "5")
  stand_in_pools(tab, giraffes)
  use(tab, "Rock", "B4")
}

pub fn solve_by_hints(tab: BrowserTab) {
  while tab.is_enabled("Hint") {
    tab.click("Hint")
    tab.click(css(".status-card .primary"))
  }
}
