import test_tabs { css, open_tab }

with test_tabs

test "the coin with the hole shows in Noi's tin" {
  tab = open_tab("/")
  expect tab.count(css(".scene .coin-holed")) == 1
  expect tab.count(css(".of-noi .tin .coin-holed")) == 1
}
