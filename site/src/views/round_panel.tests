import test_tabs { css, open_tab, wait }
import ../steps { is_to_scale, paste, start_contest }

with test_tabs

test "a round says who goes out, where their ballots go and who is skipped" {
  tab = open_tab("/")
  tab.click("Round 3")
  expect tab.texts(css(".panel h2")) == ["Erik Lind is eliminated"]
  expect tab.is_visible(
    "It takes 5,884 votes to win, and nobody has that. Erik Lind is last, with 1,667."
  )
  expect tab.texts(css(".bundle .name"))
    == ["Victor Hale", "Sofia Reyes", "Imani Okafor", "Exhausted"]
  expect tab.texts(css(".bundle b")) == ["640", "600", "186", "241"]
  expect tab.texts(css(".bundle small")) == ["186 skipped Mae Brandt, already out"]
}

test "those who are skipped are named in the order in which they went out" {
  tab = open_tab("/")
  start_contest(tab, ["Ann", "Bo", "Cy", "Di", "Ed"])
  paste(tab, "10: Ann\n9: Bo\n5: Cy > Di > Ed > Bo\n2: Di\n1: Ed")
  tab.click("See the count")
  expect tab.texts(css(".bundle small")) == ["5 skipped Ed or Di, already out"]
}

test "every round's ledger comes to the valid ballots" {
  tab = open_tab("/")
  tab.click("Round 1")
  expect tab.is_disabled("Previous round")
  for (votes, exhausted) in [("12,000", 0), ("11,926", 74), ("11,766", 234), ("11,525", 475)] {
    expect tab.texts(css(".ledger dd")) == [votes, "+ {exhausted}", "= 12,000"]
    tab.click("Next round")
  }

  expect tab.texts(css(".ledger dd")) == ["11,096", "+ 904", "= 12,000"]
  expect tab.is_disabled("Next round")
}

test "the chart fades the rounds that are still to come" {
  tab = open_tab("/")
  expect tab.count(css("path.transfer:not(.later)")) == 16
  tab.click("Round 1")
  expect tab.count(css("path.transfer:not(.later)")) == 5
}

test "a replay runs from the first round, and can be paused" {
  tab = open_tab("/")
  tab.click("Replay")
  expect tab.is_visible("Mae Brandt is eliminated")
  wait(3s)
  tab.click("Pause")
  wait(10s)
  expect tab.is_visible("Jun Tanaka is eliminated")
  tab.click("Play")
  wait(10s)
  expect tab.is_visible("Imani Okafor wins") and tab.is_visible("Replay")
}

test "choosing a round stops a replay" {
  tab = open_tab("/")
  tab.click("Replay")
  tab.click("Round 3")
  wait(10s)
  expect tab.is_visible("Erik Lind is eliminated")
}

test "a round's bundles have bars to scale" {
  tab = open_tab("/")
  tab.click("Round 3")
  expect is_to_scale(tab.bounding_boxes(css(".meter")).map(it => it.width), [640, 600, 186, 241])
}
