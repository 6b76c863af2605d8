// The guides that are drawn while a stance is picked, on Dawn 1.
import test_tabs { css, open_tab }
import ./player { pick, points, target }

with test_tabs

test "the guides ring the pegs that are equally far, and measure the triangle" {
  tab = open_tab("/")
  pick(tab, "E6 D8")

  // These are C7, G7 and F8. The others are in the water.
  expect tab.count(css(".twin")) == 3
  tab.hover(target("C7"))
  expect tab.texts(css(".trial")) == ["area 1½"] and tab.count(css(".trial.fits")) == 0
  tab.hover(target("G8"))
  expect tab.texts(css(".trial")) == ["uneven"]
  tab.hover(target("F8"))
  expect tab.texts(css(".trial.fits")) == ["area 2"]
  expect points(tab, ".trial polygon") == "400,500 300,700 500,700"
}

test "the guides don't ring a rock" {
  tab = open_tab("/")

  // D7 is as far from E6 as the rock on F7 is. The other two such pegs are in the water.
  pick(tab, "E6 D7")
  expect tab.count(css(".first-hoof")) == 1 and tab.count(css(".twin")) == 0
}

test "a triangle that another giraffe blocks is shown as fit only for the pencil" {
  tab = open_tab("/")
  pick(tab, "G4 D3 H1 D4 C1")
  tab.hover(target("E1"))
  expect tab.texts(css(".trial")) == ["area 3"] and tab.count(css(".trial.fits")) == 0
  tab.press("p")
  expect tab.count(css(".trial.fits")) == 1
}
