import test_tabs { css, open_tab }

with test_tabs

test "the first puzzle shows its muzzles, rocks and dry pegs" {
  tab = open_tab("/")
  expect tab.texts(css(".board .muzzle")) == ["3", "5", "3", "2"]
  expect tab.count(css(".board .peg")) == 81
}
