// These play Dawn 1, whose solution is D4 A3 A5, G4 H1 D3, C6 B9 D9 and E6 D8 F8. It has rocks on
// F7 and F9.
import test_tabs { BoundingBox, css, open_blank_tab, open_tab }
import ./levels { PuzzleId }
import ./player { drag_over, drag_through, mark, pick, points, status, tally, target }
import ./point
import ./samples { dawn_1 }
import ./setter
import ./shoreline
import ./sketches

with test_tabs

test "the first puzzle shows its muzzles, rocks and dry pegs" {
  tab = open_tab("/")
  expect tab.texts(css(".board .muzzle")) == ["3", "5", "3", "2"]
  expect tab.count(css(".board .peg")) == 81 and tab.count(css(".board .peg.sunken")) == 16
  expect tab.count(css(".board .rock")) == 2 and tab.is_visible("F7, rock")
  expect tally(tab) == "0 of 4 drinking"

  // These are the rocks on F7 and F9, and the 5 on G4.
  expect tab.count(css(".rock[transform^='translate(500 {each(600, 800)})']")) == 1
  expect tab.texts(css("[transform='translate(600 300)'] > .muzzle")) == ["5"]
}

test "the wet pegs are the ones that are drawn sunken, and the rulers name the pegs" {
  tab = open_tab("/")
  for name in "E3 F3 D4 E4 F4 G4 C5 D5 E5 F5 G5 C6 D6 E6 F6 G6".words() {
    expect tab.count(css(".peg.sunken[transform='{point.at(sketches.peg(name))}']")) == 1
  }

  bank = setter.set(PuzzleId { level: :dawn, number: 1 }).bank
  expect tab.attribute(css(".board .water"), "d") == shoreline.path(bank)
  expect tab.texts(css(".ruler[y='-58']")).join("") == "ABCDEFGHI"
  expect tab.texts(css(".ruler[x='-58']")).join("") == "123456789"
  expect tab.texts(css(".ruler[x='300'], .ruler[y='500']")) == ["D", "6"]
}

test "a half square is shown on a muzzle, and on its giraffe" {
  tab = open_tab("/?level=dusk&puzzle=1")
  expect tab.texts(css(".board .muzzle"))[2] == "7½"
  answer = setter.set(PuzzleId { level: :dusk, number: 1 }).answer[2]
  pick(tab, "E7 {answer.left.name()} {answer.right.name()}")
  expect tab.texts(css(".board .giraffe")) == ["7½"]
}

test "pressing the selected muzzle lets go of its hoof, and then of the giraffe" {
  tab = open_tab("/")
  pick(tab, "E6 D8 E6")
  expect tab.count(css(".first-hoof")) == 0 and tab.count(css(".muzzle.selected")) == 1
  pick(tab, "E6")
  expect tab.count(css(".muzzle.selected")) == 0
}

test "a muzzle and two hooves stand a giraffe on those pegs" {
  tab = open_tab("/")
  pick(tab, "G4 D3 H1")
  expect points(tab, ".board .giraffe polygon") == "600,300 700,0 300,200"
  expect tab.texts(css(".board .giraffe")) == ["5"]
  expect tab.texts(css(".board .muzzle")) == ["3", "3", "2"]
  expect tab.is_visible("G4, giraffe of area 5, standing on D3 and H1")
  expect tally(tab) == "1 of 4 drinking"
}

test "each mistake is refused, and explained" {
  (pegs, reason) = each(
    ("A1", "Pick a numbered muzzle first."),
    ("E6 E5", "E5 is in the water, and hooves stay on dry land."),
    ("E6 F7", "The rock on F7 is in the way."),
    ("E6 E7 E8", "Those three pegs are in line, so they make no triangle."),
    ("E6 D8 G8", "The muzzle has to be equally far from both hooves, and G8 is farther than D8."),
    ("E6 G8 D8", "The muzzle has to be equally far from both hooves, and G8 is farther than D8."),
    ("E6 C7 D8", "That triangle has an area of 1½, and this giraffe needs 2."),
    ("E6 C7 G7", "The rock on F7 is in the way."),
    ("G4 D3 F1", "That triangle has an area of 4, and this giraffe needs 5."),
    ("D4 B7 B1", "That triangle has an area of 6, and this giraffe needs 3."),
  )
  tab = open_tab("/")
  pick(tab, pegs)
  expect status(tab) == reason and tally(tab) == "0 of 4 drinking"
}

test "giraffes can't overlap or share a hoof" {
  tab = open_tab("/")
  pick(tab, "G4 D3 H1 C6 B3 D3")
  expect status(tab) == "The giraffe at G4 already has a hoof on D3."
  pick(tab, "D4 A3 G3")
  expect status(tab) == "That would overlap the giraffe at G4."
  expect tally(tab) == "1 of 4 drinking"
}

test "after a wrong second hoof, the first one stays until it's pressed again" {
  tab = open_tab("/")
  pick(tab, "E6 D8 G8 F8")
  expect tally(tab) == "1 of 4 drinking"
  pick(tab, "C6 A1 A1 B9 D9")
  expect tally(tab) == "2 of 4 drinking"
}

test "the guides ring the pegs that are equally far, and measure the triangle" {
  tab = open_tab("/")
  pick(tab, "E6 D8")

  // These are C7, G7 and F8. The others are in the water.
  expect tab.count(css(".twin")) == 3
  tab.hover(target("C7"))
  expect tab.texts(css(".trial")) == ["area 1½"] and tab.count(css(".trial.fits")) == 0
  tab.hover(target("G8"))
  expect tab.texts(css(".trial")) == ["uneven"]
  tab.hover(target("F8"))
  expect tab.texts(css(".trial.fits")) == ["area 2"]
  expect points(tab, ".trial polygon") == "400,500 300,700 500,700"
}

test "the guides don't ring a rock" {
  tab = open_tab("/")

  // D7 is as far from E6 as the rock on F7 is. The other two such pegs are in the water.
  pick(tab, "E6 D7")
  expect tab.count(css(".first-hoof")) == 1 and tab.count(css(".twin")) == 0
}

test "a triangle that another giraffe blocks is shown as fit only for the pencil" {
  tab = open_tab("/")
  pick(tab, "G4 D3 H1 D4 C1")
  tab.hover(target("E1"))
  expect tab.texts(css(".trial")) == ["area 3"] and tab.count(css(".trial.fits")) == 0
  tab.press("p")
  expect tab.count(css(".trial.fits")) == 1
}

test "a giraffe can be moved, or pressed anywhere and lifted" {
  tab = open_tab("/")
  pick(tab, "D4 C1 E1 D4 A3 A5")
  expect points(tab, ".board .giraffe polygon") == "300,300 0,200 0,400"
  pick(tab, "B4")
  tab.click("Lift this giraffe")
  expect tally(tab) == "0 of 4 drinking" and tab.count(css(".board .giraffe")) == 0
}

test "a selected giraffe is said to be drinking until it's lifted" {
  tab = open_tab("/")
  pick(tab, "D4 A3 A5 D4")
  expect status(tab) == "This giraffe is drinking on A3 and A5. Pick two pegs to move it."
  tab.click("Lift this giraffe")
  expect status(tab) == "This giraffe's triangle needs an area of 3. Pick a dry peg for one hoof."
}

test "the prompt suits the selected giraffe, whether it's drinking, the pencil's on or a hoof is picked" {
  (is_drinking, is_penciling) = (each(false, true), each(false, true))
  tab = open_tab("/")

  // Another giraffe is drinking either way. G2 is under G4's.
  pick(tab, if is_drinking { "E6 D8 F8 G4 H1 D3 {each("G4", "G2")}" } else { "E6 D8 F8 G4" })
  if is_penciling { tab.click("Pencil") }
  expect status(tab).contains("is drinking on D3 and H1.") == (is_drinking and not is_penciling)
  expect status(tab).contains("needs an area of 5.") == (not is_drinking and not is_penciling)
  expect status(tab).contains("sketch a stance of area 5,") == is_penciling
  pick(tab, "A1")
  expect status(tab).starts_with("One hoof is on A1.")
}

test "the arrow keys and Enter stand a giraffe, and stop at the edges" {
  tab = open_tab("/")
  tab.focus(target("A1"))
  for key in "left up right right right down down down enter left left left left up space down down enter".words() {
    tab.press(key)
  }

  expect tab.is_visible("D4, giraffe of area 3, standing on A3 and A5")
  expect tab.is_focused(target("A5")) and tab.count(css(".target[tabindex='0']")) == 1
}

test "no control beside the bank sends the keyboard back to the top of the page" {
  (pegs, keys, control, key) = each(
    ("D4", "m", "Stand on A3 and A5", "enter"),
    ("D4", "m", "Stand on A3 and A5", "escape"),
    ("D4", "m", "Stand on A3 and A5", "h"),
    ("D4", "m", "Cross out A3 and A5", "enter"),
    ("D4", "m", "Cross out A3 and A5", "ctrl+z"),
    ("D4", "m", "Erase these marks", "enter"),
    ("D4", "", "Mark every stance", "enter"),
    ("D4", "", "Mark every stance", "escape"),
    ("D4 A3 A5 D4", "", "Lift this giraffe", "enter"),
    ("", "h", "Show me", "enter"),
    ("G4", "m", "Stand the ones", "enter"),
    ("D4 A3 A5", "", "Undo", "enter"),
    ("D4 A3 A5", "ctrl+z", "Redo", "enter"),
    (dawn_1, "", "Next: Dawn 2", "enter"),
    (dawn_1, "", "Start from this puzzle", "enter"),
  )
  tab = open_tab("/")
  pick(tab, pegs)
  for it in keys.words() { tab.press(it) }
  tab.press_in(control, key)
  tab.press("tab")
  expect not tab.is_focused("Dawn")
}

test "nor does Clear, though it's the last control, and Tab from there goes round" {
  tab = open_tab("/")
  pick(tab, "D4 A3 A5")
  tab.press_in("Clear", "enter")
  tab.press("shift+tab")
  expect tab.is_focused("Undo")
}

test "dragging joins pegs too" {
  tab = open_tab("/")
  tab.drag(target("E6"), target("D8"))
  expect status(tab).starts_with("One hoof is on D8.")
  tab.drag(target("D8"), target("F8"))
  expect tab.is_visible("E6, giraffe of area 2, standing on D8 and F8")

  // A drag from hoof to hoof takes the place of a hoof that was picked before.
  pick(tab, "C6 A1")
  tab.drag(target("B9"), target("D9"))
  expect tally(tab) == "2 of 4 drinking"
}

test "a drag that ends off the board doesn't carry on when the pointer comes back" {
  tab = open_tab("/")
  pick(tab, "E6")
  tab.drag(target("D8"), css("h1"))
  pick(tab, "E6 D8")
  tab.hover(target("F8"))
  expect tally(tab) == "0 of 4 drinking" and status(tab).starts_with("One hoof is on D8.")
}

test "nor does one that ends in the board's margin, among the rulers" {
  tab = open_tab("/")
  pick(tab, "D4 A5")
  tab.hover(target("A3"))
  tab.pointer_down()
  tab.point_at(css(".board"), -70.0, 200.0)
  tab.pointer_up()
  tab.hover(target("B2"))
  expect status(tab).starts_with("One hoof is on A5.")
}

test "wherever the button goes down and comes up, the pointer picks nothing afterward" {
  set_time_limit(120s)

  // A muzzle, a dry peg, a wet one, the gap where four pegs' squares meet, and the margin.
  spots = [(300.0, 300.0), (0.0, 200.0), (500.0, 400.0), (150.0, 150.0), (-70.0, 200.0)]
  (down, tab) = (spots[each(0..spots.size)], open_tab("/"))
  off_the_board = (-110.0, 200.0)
  for up in spots[..] + [off_the_board] {
    pick(tab, "E6 D4 A5")
    tab.point_at(css(".board"), down.0, down.1)
    tab.pointer_down()
    tab.point_at(css(".board"), up.0, up.1)
    tab.pointer_up()
    before = (tally(tab), status(tab))
    tab.hover(target("H8"))
    expect (tally(tab), status(tab)) == before
  }
}

test "a click that slips onto the next peg and back keeps the picks before it" {
  tab = open_tab("/")
  pick(tab, "D4 A5")
  drag_through(tab, "A3 A2 A3")
  expect tally(tab) == "1 of 4 drinking"
  tab.click("Undo")
  expect tally(tab) == "0 of 4 drinking" and tab.is_disabled("Undo")

  drag_through(tab, "D4 D3 D4")
  expect tab.texts(css("[transform='translate(300 300)'] > .muzzle.selected")) == ["3"]
}

test "a press that comes up on the peg where it went down ends just as a plain click does" {
  set_time_limit(120s)

  // Nothing, a muzzle, a hoof too, and a giraffe that's drinking.
  picked = each("", "D4", "D4 A5", "G4")
  farthest = each(target("H8"), css("h1"))
  (plain, wobbly) = (open_tab("/"), open_tab("/", browser: "wobbly"))
  for tab in [plain, wobbly] { pick(tab, "G4 D3 H1") }

  // A muzzle, the hoof, a rock, water, a peg that's under G4, and the hoof that completes a stance.
  for name in "D4 A5 F7 E5 G2 A3".words() {
    for tab in [plain, wobbly] {
      for _ in 0..2 { tab.press("escape") }
      pick(tab, picked)
    }

    pick(plain, name)
    drag_over(wobbly, [target(name), target("E6"), farthest, target(name)])
    expect wobbly.screen() == plain.screen()
    expect wobbly.count(css(".first-hoof")) == plain.count(css(".first-hoof"))
  }
}

test "undo and redo step through stances, marks and clearing" {
  tab = open_tab("/")
  expect tab.is_disabled("Undo") and tab.is_disabled("Redo") and tab.is_disabled("Clear")
  pick(tab, "E6 D8 F8")
  mark(tab, "D4")

  // Neither of these changes anything, so they aren't steps.
  tab.click("Mark every stance")
  pick(tab, "A1 A2")

  tab.click("Clear")
  expect tally(tab) == "0 of 4 drinking" and tab.count(css(".mark-count")) == 0
  tab.click("Undo")
  expect tally(tab) == "1 of 4 drinking" and tab.count(css(".mark-count")) == 1
  tab.click("Undo")
  expect tally(tab) == "1 of 4 drinking" and tab.count(css(".mark-count")) == 0
  tab.click("Undo")
  expect tally(tab) == "0 of 4 drinking" and tab.is_disabled("Undo")
  tab.click("Redo")
  expect tally(tab) == "1 of 4 drinking"
}

test "each shortcut does its job" {
  tab = open_tab("/")
  pick(tab, "E6 D8 F8 E6")
  tab.press("backspace")
  expect tally(tab) == "0 of 4 drinking"
  tab.press("ctrl+z")
  expect tally(tab) == "1 of 4 drinking"
  tab.press("ctrl+shift+z")
  tab.press("m")
  expect tab.texts(css(".mark-count")) == ["1"]
  tab.press("p")
  expect tab.attribute("Pencil", "aria-pressed") == "true"

  pick(tab, "D8")
  tab.press("escape")
  expect tab.count(css(".first-hoof")) == 0 and tab.count(css(".muzzle.selected")) == 1
  tab.press("escape")
  expect tab.count(css(".muzzle.selected")) == 0
}

test "the field guide shows the shapes of the selected giraffe's area" {
  tab = open_tab("/")
  pick(tab, "E6")
  expect tab.texts(css(".field-guide h3")) == ["Shapes of area 2"]
  expect tab.texts(css(".field-guide small"))
    == ["2 by 1", "4 by 0 apart", "2 by 1", "2 by 0 apart", "2 by 0", "2 by 2 apart"]
  expect points(tab, ".field-guide li:first-child polygon") == "200,0 0,100 400,100"
  pick(tab, "G4")
  expect tab.texts(css(".field-guide small"))
    == ["5 by 1", "2 by 0 apart", "3 by 1", "4 by 2 apart"]
}

test "the help opens and closes, and shortcuts wait meanwhile" {
  tab = open_tab("/")
  tab.click("How to play")
  tab.press("p")
  tab.click("Back to the water")
  expect tab.count(css("dialog")) == 0 and tab.attribute("Pencil", "aria-pressed") == "false"
}

test "the largest bank fits a small phone, and can be played by touch" {
  tab = open_blank_tab()
  tab.add_touch_screen()
  tab.resize(340, 700)
  tab.visit("/?level=night&puzzle=2")
  for name in "N4 N1 K4 K9".words() { tab.tap(target(name)) }
  tab.tap("Mark every stance")
  expect tally(tab) == "1 of 11 drinking" and not tab.overflows_horizontally(css("html"))
}

test "the last giraffe solves the puzzle, and solving it again doesn't count twice" {
  tab = open_tab("/")
  pick(tab, "D4 A3 A5 G4 H1 D3 C6 B9 D9")
  expect not tab.is_visible("Dawn 1 is solved!") and tab.count(css(".flock")) == 0
  pick(tab, "E6 D8 F8")
  expect tab.is_visible("Dawn 1 is solved!") and tab.count(css(".flock")) == 1
  expect status(tab) == "Every giraffe is drinking." and tab.count(css(".drops .full")) == 4
  tab.click("Undo")
  expect not tab.is_visible("Dawn 1 is solved!") and tab.count(css(".drops .full")) == 3
  tab.click("Redo")
  expect tab.is_visible("That's 1 of the 30 Dawn puzzles.")
  tab.click("Next: Dawn 2")
  expect tally(tab) == "0 of 5 drinking"
}

test "nothing that's pressed at random breaks the page" {
  set_time_limit(120s)
  tab = open_tab("/")
  mark(tab, "D4")
  tab.run_random_steps(120)
}

test "a stray press on a solved bank isn't scolded" {
  tab = open_tab("/")
  pick(tab, "{dawn_1} I9")
  expect status(tab) == "Every giraffe is drinking."
}

test "a tilted giraffe is drawn with its hooves on its pegs, and its nose at the muzzle" {
  tab = open_tab("/")
  tab.set_reduced_motion(true)
  pick(tab, "G4 D3 H1")
  hooves = tab.bounding_boxes(css(".board .giraffe .hoof"))
  for (name, parts) in [
    ("D3", hooves),
    ("H1", hooves),
    ("G4", tab.bounding_boxes(css(".board .nose"))),
  ] {
    square = tab.bounding_box(target(name))
    expect parts.any(part => distance(part, square) < 3.0)
  }
}

fn distance(a: BoundingBox, b: BoundingBox) -> F64 {
  (a.x - b.x + (a.width - b.width) / 2.0).hypot(a.y - b.y + (a.height - b.height) / 2.0)
}
