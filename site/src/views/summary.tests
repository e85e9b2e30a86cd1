import test_tabs { css, open_tab }
import ../steps { is_to_scale }

with test_tabs

test "the first screen explains the win, and the explanation can be copied" {
  tab = open_tab("/")
  text = "Imani Okafor began with 3,105 first choices, 802 behind Victor Hale. Over 4 "
    + "eliminations, transfers added 2,605 votes, while Victor Hale gained 1,479. Imani Okafor took "
    + "the lead in round 5, and won with 5,710 of the 11,096 ballots still in play (51.5%, or "
    + "47.6% of all valid ballots)."
  expect tab.texts(css("h1")) == ["Imani Okafor started second and won"]
  expect tab.texts(css("#explanation")) == [text]
  tab.click("Copy the explanation")
  expect tab.copied() == "Mayor of Port Alder: Imani Okafor started second and won\n\n{text}"
}

test "the winner's total is shown as a sum" {
  tab = open_tab("/")
  expect tab.texts(css(".terms b")) == ["3,105", "+92", "+541", "+186", "+1,786"]
  expect tab.texts(css(".terms small"))
    == ["first choices", "Mae Brandt", "Jun Tanaka", "Erik Lind", "Sofia Reyes"]
  expect tab.is_visible("5,549 to win")
}

test "the winner's bar is to scale, and each part has its sender's color" {
  tab = open_tab("/")
  expect is_to_scale(tab.bounding_boxes(css(".bar > span")).map(it => it.width), [
    3105, 92, 541, 186, 1786,
  ])
  expect is_to_scale(tab.bounding_boxes(css(".bar, .majority")).map(it => it.width), [5710, 5549])
  expect tab.texts(css(".terms .color-2 small, .chip.color-2")) == ["Sofia Reyes", "Sofia Reyes"]
  expect tab.count(css(".bar > .color-2:nth-child(5)")) == 1
}
