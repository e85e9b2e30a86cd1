import test_tabs { css, open_tab }
import ../steps { enter, headline, paste, start_contest }

with test_tabs

test "an empty contest says what to do" {
  tab = open_tab("/")
  start_contest(tab, [])
  expect tab.is_disabled("See the count")
  tab.click("The count")
  expect headline(tab) == "Nothing to count yet"
  tab.click("Start entering")
  expect tab.is_visible("New candidate")
}

test "a name that's taken is refused, and stays in the field to be mended" {
  tab = open_tab("/")
  start_contest(tab, ["Ann", "ann"])
  expect tab.is_visible("Another candidate already has that name.")
  expect tab.value("New candidate") == "ann" and tab.count(css(".pane li input")) == 1
}

test "no candidate can be mistaken for the exhausted pile" {
  tab = open_tab("/")
  start_contest(tab, ["Ann", "Exhausted"])
  paste(tab, "Ann")
  tab.click("See the count")
  expect tab.texts(css(".figures .name")) == ["Ann", "Exhausted"]
}

test "a candidate can be renamed, but not to nothing" {
  tab = open_tab("/")
  tab.click("Enter ballots")
  enter(tab, "Name of Imani Okafor", "Imani Cole")
  expect headline(tab) == "Imani Cole started second and won"
  enter(tab, "Name of Imani Cole", " ")
  expect tab.is_visible("Give the candidate a name.")
    and tab.value("Name of Imani Cole") == "Imani Cole"
}

test "the contest can be given another title, but not an empty one" {
  tab = open_tab("/")
  tab.click("Enter ballots")
  for title in [" Harbor master ", " "] { enter(tab, "Contest", title) }

  expect tab.is_visible("Give the contest a title.")
  tab.click("See the count")
  expect tab.is_visible("Harbor master")
}

test "removing the centered candidate recounts without them" {
  tab = open_tab("/")
  tab.click("Sofia Reyes")
  tab.click("Enter ballots")
  expect tab.texts(css("#totals")) == ["12,000 valid ballots, and 46 blank set aside"]
  tab.click("Remove Sofia Reyes")
  expect tab.texts(css("#totals")) == ["11,738 valid ballots, and 308 blank set aside"]
  tab.click("See the count")
  expect tab.texts(css(".pile-label[data-round='1'] b"))
    == ["4,528", "3,863", "1,377", "1,290", "680"]
}

test "a name that's too long and has a “>” is refused for its length" {
  tab = open_tab("/")
  start_contest(tab, ["{"x".repeat(40)}>"])
  expect tab.is_visible("Keep the name to 40 characters.") and tab.count(css(".line")) == 0
}

test "a candidate isn't removed if too many ballots would then be marked the same way" {
  tab = open_tab("/")
  start_contest(tab, ["Ann", "Bo"])
  paste(tab, "10000000: Ann\n1: Bo > Ann")
  tab.click("Remove Bo")
  expect tab.is_visible("No more than 10,000,000 ballots can be marked the same way.")
  expect tab.texts(css(".line")) == ["Ann", "Bo"]
  expect tab.texts(css("#totals")) == ["10,000,001 valid ballots"]
}
