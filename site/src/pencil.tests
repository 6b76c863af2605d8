// In Dawn 1, the 3 at D4 has four stances: C1 E1, A3 G3, A3 A5 and C7 E7.
import test_tabs { css, open_tab }
import ./player { captions, mark, pick, points, status, tally, target }

with test_tabs

test "the pencil sketches a stance without standing in it, and erases it the second time" {
  tab = open_tab("/")
  tab.click("Pencil")
  pick(tab, "D4 A5 A3")
  expect points(tab, ".lines polygon") == "300,300 0,200 0,400"
  expect captions(tab) == ["A3 and A5"] and tally(tab) == "0 of 4 drinking"

  // The giraffe stays selected, ready for its next mark.
  pick(tab, "C1 E1 A3 A5")
  expect captions(tab) == ["C1 and E1"]
}

test "the pencil refuses what the bank would, but may cross another giraffe" {
  tab = open_tab("/")
  pick(tab, "G4 D3 H1")
  tab.click("Pencil")
  pick(tab, "D4 B3 B5")
  expect status(tab) == "That triangle has an area of 2, and this giraffe needs 3."
  pick(tab, "B3 C1 E1")
  expect captions(tab) == ["G4 blocks it"] and tab.count(css(".lines polygon")) == 0
}

test "marks follow the other giraffes as they stand and are lifted" {
  tab = open_tab("/")
  mark(tab, "D4")
  tab.click("Mark every stance")
  expect captions(tab) == ["C1 and E1", "A3 and G3", "A3 and A5", "C7 and E7"]
  expect tab.texts(css(".mark-count")) == ["4"]

  pick(tab, "G4 D3 H1 D4")
  expect captions(tab) == ["G4 blocks it", "G4 blocks it", "A3 and A5", "C7 and E7"]
  expect tab.texts(css(".mark-count")) == ["2"] and tab.count(css(".lines polygon")) == 2
  expect tab.texts(css(".marks li.out small")) == ["G4 blocks it", "G4 blocks it"]
  tab.click("Stand on C1 and E1")
  expect status(tab) == "That would overlap the giraffe at G4."

  pick(tab, "G4")
  tab.click("Lift this giraffe")
  expect tab.texts(css(".mark-count")) == ["4"] and tab.count(css(".lines polygon")) == 4
}

test "a card shows its stance, crosses it out, brings it back and stands in it" {
  tab = open_tab("/")
  mark(tab, "D4")
  tab.hover("Stand on C7 and E7")
  expect points(tab, ".inspected") == "300,300 200,600 400,600"
  expect points(tab, ".marks li:last-child polygon") == "300,300 200,600 400,600"
  tab.click("Cross out A3 and A5")
  expect captions(tab)[2] == "crossed out" and tab.texts(css(".mark-count")) == ["3"]
  tab.click("Mark every stance")
  expect captions(tab)[2] == "crossed out"
  tab.click("Cross out A3 and A5")
  expect tab.texts(css(".mark-count")) == ["4"]

  tab.click("Stand on A3 and A5")
  expect tab.is_visible("D4, giraffe of area 3, standing on A3 and A5")
  expect tab.count(css(".lines polygon")) == 0 and tab.count(css(".inspected")) == 0
}

test "erasing one giraffe's marks leaves the others'" {
  tab = open_tab("/")
  mark(tab, "C6 D4")
  tab.click("Erase these marks")
  expect captions(tab).is_empty() and tab.texts(css(".mark-count")) == ["3"]
}

test "erasing one giraffe's marks leaves those of others in its row or column" {
  tab = open_tab("/?level=noon&puzzle=1")

  // H4 is above H6, and in line with F4.
  mark(tab, "H6 F4 H4")
  counts = tab.texts(css(".mark-count"))
  tab.click("Erase these marks")
  expect counts.size == 3 and tab.texts(css(".mark-count")) == [counts[0], counts[2]]
}

test "the card of a giraffe's own stance says so, and lifting the giraffe opens it again" {
  tab = open_tab("/")
  pick(tab, "D4 A3 A5")
  mark(tab, "D4")
  expect captions(tab) == ["C1 and E1", "A3 and G3", "standing", "C7 and E7"]
  expect tab.count(css(".lines polygon")) == 3 and not tab.is_visible("Cross out A3 and A5")
  tab.click("Lift this giraffe")
  expect captions(tab)[2] == "A3 and A5" and tab.is_visible("Cross out A3 and A5")
}

test "a card that goes from under the pointer leaves no highlight behind" {
  tab = open_tab("/")
  pick(tab, "D4")
  tab.press("m")
  tab.hover("Stand on C7 and E7")
  expect tab.count(css(".inspected")) == 1
  tab.press("escape")
  pick(tab, "D4")
  expect tab.count(css(".inspected")) == 0
}

test "a card that stands a giraffe gives the focus to its muzzle" {
  tab = open_tab("/")
  mark(tab, "D4")
  tab.press_in("Stand on A3 and A5", each("enter", "space"))
  expect tally(tab) == "1 of 4 drinking" and tab.is_focused(target("D4"))
  expect status(tab) == "Pick a numbered muzzle."
  tab.press("right")
  expect tab.is_focused(target("E4"))
}

test "a card whose stance is refused keeps the focus" {
  tab = open_tab("/")
  pick(tab, "G4 D3 H1")
  mark(tab, "D4")
  tab.press_in("Stand on C1 and E1", "enter")
  expect status(tab) == "That would overlap the giraffe at G4."
  expect tab.is_focused("Stand on C1 and E1")
}
