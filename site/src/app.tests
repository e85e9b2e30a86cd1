import test_tabs { css, open_tab }

with test_tabs

test "every screen fits a phone" {
  tab = open_tab("/")
  tab.resize(375, 800)
  for step in ["Whole count", "Sofia Reyes", "+1,786 Sofia Reyes", "Enter ballots"] {
    tab.click(step)
    expect not tab.overflows_horizontally(css("html"))
  }
}
