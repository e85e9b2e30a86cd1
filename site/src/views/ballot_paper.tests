import test_tabs { css, open_tab }
import ../steps { cast, choose, headline, start_contest }

with test_tabs

test "a contest is entered from nothing, and counted" {
  tab = open_tab("/")
  start_contest(tab, ["Ann", "Bo", "Cy"])
  cast(tab, 8, ["Ann"])
  expect headline(tab) == "Ann won on first choices alone"
  cast(tab, 7, ["Bo", "Ann"])
  cast(tab, 3, ["Cy", "Bo"])
  expect tab.is_visible("Added 3 ballots: Cy > Bo")
  tab.click("Add as blank")
  expect tab.texts(css("#totals")) == ["18 valid ballots, and 1 blank set aside"]
  tab.click("See the count")
  expect headline(tab) == "Bo started second and won"
  expect tab.texts(css(".terms b")) == ["7", "+3"]
}

test "picking a candidate again takes their mark off, and the others move up" {
  tab = open_tab("/")
  start_contest(tab, ["Ann", "Bo", "Cy"])
  for name in ["Cy", "Ann", "Bo", "Cy"] { tab.click("Rank {name}") }
  expect tab.texts(css("[aria-pressed='true'] .box")) == ["1", "2"]
  tab.double_click("Add ballots")
  expect tab.value("Ballots marked Ann > Bo") == "1"
  expect tab.texts(css("#totals")) == ["1 valid ballot"]
}

test "choices can be dragged into another order" {
  tab = open_tab("/")
  start_contest(tab, ["Ann", "Bo"])
  for name in ["Ann", "Bo"] { tab.click("Rank {name}") }
  tab.focus(css(".order li:first-child button"))
  for key in ["space", "right", "space"] { tab.press(key) }
  tab.click("Add ballots")
  expect tab.is_visible("Added 1 ballot: Bo > Ann")
}

test "a number that's missing or wrong adds nothing" {
  tab = open_tab("/")
  start_contest(tab, ["Ann"])
  tab.click("Rank Ann")
  for typed in ["0", "-2", "1.5", "lots", "10000001", ""] {
    tab.type("Ballots marked this way", typed)
    tab.click("Add ballots")
    expect tab.texts(css("#totals")) == ["0 valid ballots"]
  }

  expect tab.is_visible("Say how many ballots are marked this way.")
}

test "a new candidate doesn't inherit the mark of one who was removed" {
  tab = open_tab("/")
  start_contest(tab, ["Ann", "Bo"])
  for name in ["Ann", "Bo"] { tab.click("Rank {name}") }
  tab.click("Remove Ann")
  tab.type("New candidate", "Cy")
  tab.click("Add candidate")
  tab.click("Add ballots")
  expect tab.is_visible("Added 1 ballot: Bo")
}

test "a half-marked paper isn't carried over to another contest's candidates" {
  tab = open_tab("/")
  tab.click("Enter ballots")
  tab.click("Rank Victor Hale")
  expect tab.count(css(".line[aria-pressed='true']")) == 1
  choose(tab, "A crowded field")
  expect tab.is_visible("Rank Ada Moss") and tab.count(css(".line[aria-pressed='true']")) == 0
}
