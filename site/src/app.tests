import test_tabs { css, open_tab }

with test_tabs

test "the chart labels each round's piles, with the leader first" {
  tab = open_tab("/")
  expect tab.texts(css(".pile-label[data-round='4']"))
    == ["4,765 Victor Hale", "3,924 Imani Okafor", "2,836 Sofia Reyes", "475 Exhausted"]
  expect tab.texts(css(".pile-label[data-round='5']"))
    == ["5,710 Imani Okafor", "5,386 Victor Hale", "904 Exhausted"]
}
