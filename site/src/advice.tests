import test_tabs { css, open_tab }
import ./player { mark, pick, points, status, tally }
import ./samples { dawn_1 }

with test_tabs

test "a hint points to a giraffe, and only gives its stance away when asked" {
  tab = open_tab("/")
  tab.click("Hint")
  expect status(tab) == "The giraffe at G4 has only one stance left. Can you find it?"
  expect tab.texts(css(".muzzle.selected")) == ["5"] and tab.count(css(".board polygon")) == 0
  tab.click("Show me")
  expect tab.is_visible("G4, giraffe of area 5, standing on D3 and H1")
  expect status(tab) == "Pick a numbered muzzle."
  tab.click("Undo")
  expect tally(tab) == "0 of 4 drinking"
}

test "a hint goes away once the player does something else" {
  tab = open_tab("/")
  tab.press("h")
  expect tab.is_visible("Show me")
  match each(0..4) {
    0 => pick(tab, "D3")
    1 => pick(tab, "E6")
    2 => tab.click("Noon")
    else => tab.click("Mark every stance")
  }

  expect not tab.is_visible("Show me")
}

test "a hint goes away once the sheet changes under it" {
  tab = open_tab("/")
  mark(tab, "G4")
  pick(tab, "E6 D8 F8 C6 B9 D9")
  tab.click("Undo")
  tab.press("h")
  expect tab.is_visible("Show me")
  match each(0..5) {
    0 => tab.click("Undo")
    1 => tab.click("Redo")
    2 => tab.click("Cross out D3 and H1")
    3 => tab.click("Clear")
    else => pick(open_tab("/"), "G4 D3 H1")
  }

  expect not tab.is_visible("Show me")
}

test "a hint finds a giraffe that's misplaced, and a stance that shouldn't be crossed out" {
  tab = open_tab("/")
  pick(tab, "D4 C1 E1")
  mark(tab, "E6")
  tab.click("Cross out D8 and F8")
  tab.click("Hint")
  expect status(tab).starts_with("The giraffe at D4 fits, but")
  tab.click("Lift it")
  tab.click("Hint")
  expect status(tab) == "The giraffe at E6 needs a stance that you've crossed out."
  tab.click("Bring it back")
  expect tally(tab) == "0 of 4 drinking" and tab.texts(css(".mark-count")) == ["1"]
}

test "there's no hint once the puzzle is solved" {
  tab = open_tab("/")
  pick(tab, dawn_1)
  tab.press("h")
  expect tab.is_disabled("Hint") and tally(tab) == "4 of 4 drinking"
}

test "a hint draws a stance over the neighbor's that it would block, and crosses it out" {
  tab = open_tab("/?level=dusk&puzzle=1")
  tab.click("Hint")
  expect status(tab)
    == "If the giraffe at J8 stood on I11 and M7, the one at I9 would have nowhere to stand."
  expect points(tab, ".crowding") == "900,700 800,1000 1200,600" and tab.count(css(".crowded")) == 2

  // The 3 at I9 can stand on L10 and L8, or on H12 and J12.
  expect points(tab, ".crowded:nth-child(1)") == "800,800 1100,900 1100,700"
  expect points(tab, ".crowded:nth-child(2)") == "800,800 700,1100 900,1100"
  tab.click("Cross it out")
  expect tab.attribute("Cross out I11 and M7", "aria-pressed") == "true"
  expect tab.texts(css(".mark-count")) == ["7"] and tab.count(css(".crowding")) == 0
}
