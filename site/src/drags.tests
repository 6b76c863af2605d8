// Drags on the bank: those that pick a stance, then those that paint the draft, and then either
// kind while text is selected.
import random { Rng }
import test_tabs { BrowserTab, css, open_tab }
import ./geometry { Peg }
import ./player { click_each, pegs_with, pick, status, tally, target, use }
import ./samples { dawn_1 }
import ./sketches

with test_tabs

// Presses the mouse on the first of these, and lets go on the last.
fn drag_over(tab: BrowserTab, places: [Text]) {
  tab.hover(places[0])
  tab.pointer_down()
  for place in places[1..] { tab.hover(place) }
  tab.pointer_up()
}

// Drags over some pegs, such as "A1 D1 D3".
fn drag_through(tab: BrowserTab, names: Str) { drag_over(tab, names.words().list().map(target)) }

test "a drag from a muzzle or a hoof picks the pegs at both its ends" {
  tab = open_tab("/")
  tab.drag(target("E6"), target("D8"))
  expect status(tab).starts_with("One hoof is on D8.")
  tab.drag(target("D8"), target("F8"))
  expect tab.is_visible("E6, giraffe of area 2, standing on D8 and F8")

  // A drag from hoof to hoof takes the place of a hoof that was picked before.
  pick(tab, "C6 A1")
  tab.drag(target("B9"), target("D9"))
  expect tally(tab) == "2 of 4 drinking"
}

test "a drag that ends off the board doesn't carry on when the pointer comes back" {
  tab = open_tab("/")
  pick(tab, "E6")
  tab.drag(target("D8"), css("h1"))
  pick(tab, "E6 D8")
  tab.hover(target("F8"))
  expect tally(tab) == "0 of 4 drinking" and status(tab).starts_with("One hoof is on D8.")
}

test "a drag that ends among the rulers doesn't carry on when the pointer comes back" {
  tab = open_tab("/")
  pick(tab, "D4 A5")
  tab.hover(target("A3"))
  tab.pointer_down()
  tab.point_at(css(".board"), -70.0, 200.0)
  tab.pointer_up()
  tab.hover(target("B2"))
  expect status(tab).starts_with("One hoof is on A5.")
}

test "wherever the button goes down and comes up, the pointer picks nothing afterward" {
  set_time_limit(120s)

  // A muzzle, a dry peg, a wet one, the gap where four pegs' squares meet, and the margin.
  spots = [(300.0, 300.0), (0.0, 200.0), (500.0, 400.0), (150.0, 150.0), (-70.0, 200.0)]
  (down, tab) = (spots[each(0..spots.size)], open_tab("/"))
  off_the_board = (-110.0, 200.0)
  for up in spots[..] + [off_the_board] {
    pick(tab, "E6 D4 A5")
    tab.point_at(css(".board"), down.0, down.1)
    tab.pointer_down()
    tab.point_at(css(".board"), up.0, up.1)
    tab.pointer_up()
    before = (tally(tab), status(tab))
    tab.hover(target("H8"))
    expect (tally(tab), status(tab)) == before
  }
}

test "a click that slips onto the next peg and back keeps the picks before it" {
  tab = open_tab("/")
  pick(tab, "D4 A5")
  drag_through(tab, "A3 A2 A3")
  expect tally(tab) == "1 of 4 drinking"
  tab.click("Undo")
  expect tally(tab) == "0 of 4 drinking" and tab.is_disabled("Undo")

  drag_through(tab, "D4 D3 D4")
  expect tab.texts(css("[transform='translate(300 300)'] > .muzzle.selected")) == ["3"]
}

test "a press that comes up on the peg where it went down ends just as a plain click does" {
  set_time_limit(120s)

  // Nothing, a muzzle, a hoof too, and a giraffe that's drinking.
  picked = each("", "D4", "D4 A5", "G4")
  farthest = each(target("H8"), css("h1"))
  (plain, wobbly) = (open_tab("/"), open_tab("/", browser: "wobbly"))
  for tab in [plain, wobbly] { pick(tab, "G4 D3 H1") }

  // A muzzle, the hoof, a rock, water, a peg that's under G4, and the hoof that completes a stance.
  for name in "D4 A5 F7 E5 G2 A3".words() {
    for tab in [plain, wobbly] {
      for _ in 0..2 { tab.press("escape") }
      pick(tab, picked)
    }

    pick(plain, name)
    drag_over(wobbly, [target(name), target("E6"), farthest, target(name)])
    expect wobbly.screen() == plain.screen()
    expect wobbly.count(css(".first-hoof")) == plain.count(css(".first-hoof"))
  }
}

test "if the keys open the draft during a press, what was picked in the puzzle doesn't follow" {
  tab = open_tab("/?draft")
  click_each(tab, "Giraffe, Dawn")
  pick(tab, "D4")
  tab.hover(target("A3"))
  tab.pointer_down()
  tab.hover(target("A2"))
  tab.press_in("Set your own", "enter")
  tab.hover(target("A3"))
  tab.pointer_up()
  expect status(tab) == "Pick a peg in the water first, for the muzzle."
}

test "dragging stands a giraffe, and a drag of the ground passes over what it may not change" {
  tab = open_tab("/?draft")
  use(tab, "Water", "E5")
  tab.click("Giraffe")
  tab.drag(target("E5"), target("D7"))
  drag_through(tab, "F7 G7 F7")
  expect tab.is_visible("E5, giraffe of area 2, standing on D7 and F7")
  tab.click("Water")
  tab.drag(target("D7"), target("H7"))
  expect pegs_with(tab, "water") == "E7 G7 H7"
  tab.click("Undo")
  expect pegs_with(tab, "water") == "" and pegs_with(tab, "giraffe") == "E5"
}

test "a drag changes each peg on its way, as one step, and ends when the button comes up" {
  tab = open_tab("/?draft")
  drag_through(tab, "A1 D1 D3 B5")
  tab.hover(target("H8"))
  expect pegs_with(tab, "water") == "A1 B1 C1 D1 D2 D3 C4 B5"
  pick(tab, "I9")
  tab.click("Undo")
  expect pegs_with(tab, "water") == "A1 B1 C1 D1 D2 D3 C4 B5"
  tab.click("Undo")
  expect pegs_with(tab, "water") == "" and tab.is_disabled("Undo")
}

test "a drag that crosses several pegs in one move changes them all" {
  tab = open_tab("/?draft")
  drag_through(tab, "A7 E7")
  expect pegs_with(tab, "water") == "A7 B7 C7 D7 E7"
}

test "a drag goes on after straying off the board, unless the button came up there" {
  tab = open_tab("/?draft")
  drag_over(tab, [target("A1"), css("h1"), target("E1"), target("F1"), css("h1")])
  tab.hover(target("H8"))
  expect pegs_with(tab, "water") == "A1 E1 F1"
  tab.click("Undo")
  expect tab.is_disabled("Undo")
}

// Moves straight from each point of the drawing to the next, where pegs are 100 apart.
fn drag_along(tab: BrowserTab, path: [(Int, Int)]) {
  for i, (x, y) in path {
    tab.point_at(css(".board"), F64(x), F64(y))
    if i == 0 { tab.pointer_down() }
  }

  tab.pointer_up()
}

test "a drag among the rulers changes no peg until it comes back" {
  tab = open_tab("/?draft")
  drag_along(tab, [(0, 400), (-60, 400), (-60, -60), (400, -60), (400, 0)])
  expect pegs_with(tab, "water") == "E1 A5"
  tab.click("Undo")
  expect pegs_with(tab, "water") == "" and tab.is_disabled("Undo")
}

// Whether a straight move goes through a peg's square, give or take a pixel or two.
fn goes_over(from: (Int, Int), to: (Int, Int), peg: Peg) -> Bool {
  any part in 0..=1000 {
    x = from.0 + (to.0 - from.0) * part / 1000
    y = from.1 + (to.1 - from.1) * part / 1000
    max((x - 100 * peg.x).abs(), (y - 100 * peg.y).abs()) <= 54
  }
}

// Anywhere across the picture, but often in its margin, or where two pegs' squares meet.
fn random_offset(edit rng: Rng) -> Int {
  match rng.below(4) {
    0 => [-70, 870][rng.below(2)]
    1 => 100 * rng.below(8) + 50
    else => rng.below(880) - 40
  }
}

test "wherever a drag goes on the picture, it changes only pegs that it went over" {
  set_time_limit(120s)
  tab = open_tab("/?draft")
  (width, height) = each((1280, 800), (390, 700))
  tab.resize(width, height)
  var rng = random.new(width)
  for _ in 0..15 {
    start = (100 * rng.below(9) + rng.below(81) - 40, 100 * rng.below(9) + rng.below(81) - 40)
    path = [start][..] + List.filled_by(5, _ => (random_offset(edit rng), random_offset(edit rng)))
    drag_along(tab, path)
    for peg in sketches.pegs(pegs_with(tab, "water")) {
      expect any i in 1..path.size { goes_over(path[i - 1], path[i], peg) }
    }

    tab.click("Undo")
    expect tab.is_disabled("Undo")
  }
}

fn sweep_the_text(tab: BrowserTab) {
  tab.point_at(css("h1"), 2.0, 15.0)
  tab.pointer_down()
  tab.hover(css("h1"))
  tab.hover(css(".status-card [role=status]"))
  tab.pointer_up()
}

test "drags paint the draft while text is selected" {
  tab = open_tab("/?draft")
  tab.click("Water")
  if each(false, true) { tab.press("ctrl+a") } else { sweep_the_text(tab) }
  drag_through(tab, "A3 B3 C3 D3 E3")
  drag_through(tab, "A5 B5 C5 D5 E5")
  expect pegs_with(tab, "water") == "A3 B3 C3 D3 E3 A5 B5 C5 D5 E5"
  tab.click("Undo")
  expect pegs_with(tab, "water") == "A3 B3 C3 D3 E3"
  tab.click("Undo")
  expect pegs_with(tab, "water") == "" and tab.is_disabled("Undo")
}

test "drags stand a giraffe while text is selected" {
  tab = open_tab("/")
  tab.press("ctrl+a")
  drag_through(tab, "E6 D7 D8")
  drag_through(tab, "D8 E8 F8")
  expect tally(tab) == "1 of 4 drinking"
}

test "any drag ends just as it would with nothing selected" {
  set_time_limit(120s)
  tool = each("Pencil", "Water", "Giraffe")
  is_swept = each(false, true)
  (plain, selecting) = (open_tab("/"), open_tab("/", browser: "selecting"))
  for tab in [plain, selecting] {
    if tool != "Pencil" {
      pick(tab, dawn_1)
      tab.click("Start from this puzzle")
    }

    tab.click(tool)
  }

  var rng = random.new(1)
  for start in sketches.pegs("D4 C1 E6 D8 I1 G4") {
    path = [start][..] + List.filled_by(3, _ => Peg { x: rng.below(9), y: rng.below(9) })
    if is_swept { sweep_the_text(selecting) } else { selecting.press("ctrl+a") }
    for tab in [plain, selecting] { drag_over(tab, path.map(peg => target(peg.name()))) }

    // Each browser knows the site by a name of its own, which shows in a draft's link.
    expect selecting.screen().replace("//browser-2.", "//") == plain.screen()
  }
}
