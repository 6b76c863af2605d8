// What the bank is drawn with.
import test_tabs { BoundingBox, css, open_tab }
import ./levels { PuzzleId }
import ./player { pick, tally, target }
import ./point
import ./setter
import ./shoreline
import ./sketches

with test_tabs

test "the first puzzle shows its muzzles, rocks and dry pegs" {
  tab = open_tab("/")
  expect tab.texts(css(".board .muzzle")) == ["3", "5", "3", "2"]
  expect tab.count(css(".board .peg")) == 81 and tab.count(css(".board .peg.sunken")) == 16
  expect tab.count(css(".board .rock")) == 2 and tab.is_visible("F7, rock")
  expect tally(tab) == "0 of 4 drinking"

  // These are the rocks on F7 and F9, and the 5 on G4.
  expect tab.count(css(".rock[transform^='translate(500 {each(600, 800)})']")) == 1
  expect tab.texts(css("[transform='translate(600 300)'] > .muzzle")) == ["5"]
}

test "the wet pegs are the ones that are drawn sunken, and the rulers name the pegs" {
  tab = open_tab("/")
  for name in "E3 F3 D4 E4 F4 G4 C5 D5 E5 F5 G5 C6 D6 E6 F6 G6".words() {
    expect tab.count(css(".peg.sunken[transform='{point.at(sketches.peg(name))}']")) == 1
  }

  bank = setter.set(PuzzleId { level: :dawn, number: 1 }).bank
  expect tab.attribute(css(".board .water"), "d") == shoreline.path(bank)
  expect tab.texts(css(".ruler[y='-58']")).join("") == "ABCDEFGHI"
  expect tab.texts(css(".ruler[x='-58']")).join("") == "123456789"
  expect tab.texts(css(".ruler[x='300'], .ruler[y='500']")) == ["D", "6"]
}

test "a half square is shown on a muzzle, and on its giraffe" {
  tab = open_tab("/?level=dusk&puzzle=1")
  expect tab.texts(css(".board .muzzle"))[2] == "7½"
  answer = setter.set(PuzzleId { level: :dusk, number: 1 }).answer[2]
  pick(tab, "E7 {answer.left.name()} {answer.right.name()}")
  expect tab.texts(css(".board .giraffe")) == ["7½"]
}

test "a tilted giraffe is drawn with its hooves on its pegs, and its nose at the muzzle" {
  tab = open_tab("/")
  tab.set_reduced_motion(true)
  pick(tab, "G4 D3 H1")
  hooves = tab.bounding_boxes(css(".board .giraffe .hoof"))
  for (name, parts) in [
    ("D3", hooves),
    ("H1", hooves),
    ("G4", tab.bounding_boxes(css(".board .nose"))),
  ] {
    square = tab.bounding_box(target(name))
    expect parts.any(part => distance(part, square) < 3.0)
  }
}

fn distance(a: BoundingBox, b: BoundingBox) -> F64 {
  (a.x - b.x + (a.width - b.width) / 2.0).hypot(a.y - b.y + (a.height - b.height) / 2.0)
}
