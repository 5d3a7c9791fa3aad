import test_tabs { css, open_tab }

test "each die is drawn with its telltale" with test_tabs {
  tab = open_tab("/")
  expect tab.count(css(".die-art.front")) == 7 and tab.count(css(".die-art.back")) == 7
  expect tab.count(css("[data-flaw=crack]")) == 4
}
