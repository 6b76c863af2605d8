// Drags on the bank, whatever is selected and wherever they go.
import random { Rng }
import test_tabs { BrowserTab, css, open_tab }
import ./geometry { Peg }
import ./player { drag_over, drag_through, pegs_with, pick, tally, target }
import ./samples { dawn_1 }
import ./sketches

with test_tabs

fn sweep_the_text(tab: BrowserTab) {
  tab.point_at(css("h1"), 2.0, 15.0)
  tab.pointer_down()
  tab.hover(css("h1"))
  tab.hover(css(".status-card [role=status]"))
  tab.pointer_up()
}

test "drags paint the draft while text is selected" {
  tab = open_tab("/?draft")
  tab.click("Water")
  if each(false, true) { tab.press("ctrl+a") } else { sweep_the_text(tab) }
  drag_through(tab, "A3 B3 C3 D3 E3")
  drag_through(tab, "A5 B5 C5 D5 E5")
  expect pegs_with(tab, "water") == "A3 B3 C3 D3 E3 A5 B5 C5 D5 E5"
  tab.click("Undo")
  expect pegs_with(tab, "water") == "A3 B3 C3 D3 E3"
  tab.click("Undo")
  expect pegs_with(tab, "water") == "" and tab.is_disabled("Undo")
}

test "drags stand a giraffe while text is selected" {
  tab = open_tab("/")
  tab.press("ctrl+a")
  drag_through(tab, "E6 D7 D8")
  drag_through(tab, "D8 E8 F8")
  expect tally(tab) == "1 of 4 drinking"
}

test "any drag ends just as it would with nothing selected" {
  set_time_limit(120s)
  tool = each("Pencil", "Water", "Giraffe")
  is_swept = each(false, true)
  (plain, selecting) = (open_tab("/"), open_tab("/", browser: "selecting"))
  for tab in [plain, selecting] {
    if tool != "Pencil" {
      pick(tab, dawn_1)
      tab.click("Start from this puzzle")
    }

    tab.click(tool)
  }

  var rng = random.new(1)
  for start in sketches.pegs("D4 C1 E6 D8 I1 G4") {
    path = [start][..] + List.filled_by(3, _ => Peg { x: rng.below(9), y: rng.below(9) })
    if is_swept { sweep_the_text(selecting) } else { selecting.press("ctrl+a") }
    for tab in [plain, selecting] { drag_over(tab, path.map(peg => target(peg.name()))) }

    // Each browser knows the site by a name of its own, which shows in a draft's link.
    expect selecting.screen().replace("//browser-2.", "//") == plain.screen()
  }
}

// Moves straight from each point of the drawing to the next, where pegs are 100 apart.
fn drag_along(tab: BrowserTab, path: [(Int, Int)]) {
  for i, (x, y) in path {
    tab.point_at(css(".board"), F64(x), F64(y))
    if i == 0 { tab.pointer_down() }
  }

  tab.pointer_up()
}

test "a drag among the rulers changes no peg until it comes back" {
  tab = open_tab("/?draft")
  drag_along(tab, [(0, 400), (-60, 400), (-60, -60), (400, -60), (400, 0)])
  expect pegs_with(tab, "water") == "E1 A5"
  tab.click("Undo")
  expect pegs_with(tab, "water") == "" and tab.is_disabled("Undo")
}

test "a drag that crosses several pegs in one move changes them all" {
  tab = open_tab("/?draft")
  drag_through(tab, "A7 E7")
  expect pegs_with(tab, "water") == "A7 B7 C7 D7 E7"
}

// Whether a straight move goes through a peg's square, give or take a pixel or two.
fn goes_over(from: (Int, Int), to: (Int, Int), peg: Peg) -> Bool {
  any part in 0..=1000 {
    x = from.0 + (to.0 - from.0) * part / 1000
    y = from.1 + (to.1 - from.1) * part / 1000
    max((x - 100 * peg.x).abs(), (y - 100 * peg.y).abs()) <= 54
  }
}

// Anywhere across the picture, but often in its margin, or where two pegs' squares meet.
fn random_offset(edit rng: Rng) -> Int {
  match rng.below(4) {
    0 => [-70, 870][rng.below(2)]
    1 => 100 * rng.below(8) + 50
    else => rng.below(880) - 40
  }
}

test "wherever a drag goes on the picture, it changes only pegs that it went over" {
  set_time_limit(120s)
  tab = open_tab("/?draft")
  (width, height) = each((1280, 800), (390, 700))
  tab.resize(width, height)
  var rng = random.new(width)
  for _ in 0..15 {
    start = (100 * rng.below(9) + rng.below(81) - 40, 100 * rng.below(9) + rng.below(81) - 40)
    path = [start][..] + List.filled_by(5, _ => (random_offset(edit rng), random_offset(edit rng)))
    drag_along(tab, path)
    for peg in sketches.pegs(pegs_with(tab, "water")) {
      expect any i in 1..path.size { goes_over(path[i - 1], path[i], peg) }
    }

    tab.click("Undo")
    expect tab.is_disabled("Undo")
  }
}
