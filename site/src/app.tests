import test_tabs { css, open_tab }

with test_tabs

test "the page opens on a finished print" {
  tab = open_tab("/")
  expect tab.texts(css(".print text")) == ["LLLLLLLLL · 8 dragons of 512 segments"]
  expect tab.count(css(".print .dragon")) == 8
}
