import test_tabs { BrowserTab, css, open_tab }
import ../steps {
  choose, choose_file, decide, headline, open_elsewhere, open_importer, overwrite, paste, piles_in,
  rows, saved_in, start_contest,
}
import ./precincts { by_default, precincts }

with test_tabs

test "a setting recounts at once, is saved, and can be undone" {
  tab = open_tab("/")
  start_contest(tab, ["Ann", "Bo"])
  paste(tab, "3: Ann\n2: Bo\n2: overvote > Bo")
  expect headline(tab) == "Ann won on first choices alone"
  tab.type("An overvote", "Is passed over")
  expect headline(tab) == "Bo won on first choices alone"
  tab.click("Undo")
  expect headline(tab) == "Ann won on first choices alone" and tab.value("An overvote") == "stop"
  tab.click("Redo")
  tab.type("Skipped ranks", "Two in a row stop the ballot")
  tab.reload()
  tab.click("Copy the explanation")
  expect (tab.copied() else "").ends_with(
    "4 of the 7 valid ballots (57.1%). Overvotes were passed over."
  )
  tab.click("Enter ballots")
  expect (tab.value("An overvote"), tab.value("Skipped ranks")) == ("pass_over", "two_stop")
}

test "two tabs that each change a setting at the same time keep both changes" {
  tab = open_tab("/")
  start_contest(tab, ["Ann"])
  saved = saved_in(tab)
  overwrite(tab, saved.replace("pass_over", "two_stop"), is_heard: false)
  tab.type("An overvote", "Is passed over")
  expect (tab.value("An overvote"), tab.value("Skipped ranks")) == ("pass_over", "two_stop")
}

test "a changed setting isn't replaced without asking" {
  tab = open_tab("/")
  tab.click("Enter ballots")
  tab.type("An overvote", "Is passed over")
  choose(tab, "A crowded field")
  expect tab.is_visible("Replace “Mayor of Port Alder”?")
}

test "only two skips in a row stop a ballot, and removing a candidate doesn't join two" {
  tab = open_tab("/")
  start_contest(tab, ["Ann", "Bo", "Cy", "Di"])
  tab.type("Skipped ranks", "Two in a row stop the ballot")
  paste(tab, """
    10: Ann
    9: Bo
    3: Cy > skipped > Cy > skipped > Bo
    4: Cy > skipped > skipped
    2: skipped > Di > skipped > Bo
    1: skipped > skipped > Ann
    """)
  expect tab.texts(css("#totals")) == ["28 valid ballots, and 1 spoiled set aside"]
  tab.click("See the count")
  expect rows(tab) == [
    "Bo | 9 | +2 11 | +3 14",
    "Ann | 10 | 10 | 10",
    "Cy | 7 | 7 | out",
    "Di | 2 | out | out",
    "Exhausted | 0 | 0 | +4 4",
    "with no choice left | 0 | 0 | +4 4",
    "Total | 28 | 28 | 28",
  ]

  tab.click("Enter ballots")
  tab.click("Remove Di")
  tab.reload()
  expect tab.texts(css("#totals")) == ["28 valid ballots, and 1 spoiled set aside"]
  expect piles_in(tab, 1) == ["11 Bo", "10 Ann", "7 Cy"]
  tab.click("Enter ballots")
  expect tab.value("Ballots marked skipped rank > removed > skipped rank > Bo") == "2"
}

fn import_precincts() -> BrowserTab {
  tab = open_importer([])
  choose_file(tab, precincts)
  tab.click("Add and import")
  tab
}

test "with overvotes passed over the other candidate wins, here and wherever it's opened" {
  passed_over: List<Text> = [
    "Ann | 47 | 47 | +6 53",
    "Bo | 35 | 35 | +14 49",
    "Cy | 17 | +3 20 | out",
    "Di | 5 | out | out",
    "Exhausted | 0 | +2 2 | 2",
    "with no choice left | 0 | +2 2 | 2",
    "Total | 104 | 104 | 104",
  ]

  here = import_precincts()
  here.type("An overvote", "Is passed over")
  here.click("Download")
  file = here.downloads()[0]
  here.reload()
  expect rows(here) == passed_over
  expect here.texts(css("#totals")) == ["104 valid ballots, and 2 blank set aside"]

  there = open_elsewhere(file.body)
  expect rows(there) == passed_over
  there.click("Enter ballots")
  there.type("An overvote", "Stops the ballot")
  there.click("See the count")
  expect rows(there) == by_default
}

test "with two skips stopping a ballot there's a tie, whose decision lapses and returns" {
  tab = import_precincts()
  tab.type("Skipped ranks", "Two in a row stop the ballot")
  tab.click("See the count")
  expect tab.has_text(
    css("#explanation"),
    "Ann and Bo are tied for last in round 3, with 44 votes each.",
  )
  expect rows(tab).last_items(5) == [
    "Exhausted | 0 | +2 2 | +11 13",
    "by overvote | 0 | 0 | +6 6",
    "by skipped ranks | 0 | 0 | +5 5",
    "with no choice left | 0 | +2 2 | 2",
    "Total | 101 | 101 | 101",
  ]

  tab.press_in("17 first choices for Cy", "enter")
  expect tab.texts(css(".finishes span:not(.dot), .finishes b"))
    == ["Stopped at an overvote", "6", "Stopped at skipped ranks", "5", "Bo", "6"]
  decide(tab, "Bo")
  expect headline(tab) == "Ann started first and won"

  tab.click("Enter ballots")
  tab.type("Skipped ranks", "Are passed over")
  tab.click("See the count")
  expect rows(tab) == by_default and tab.texts(css(".log .badge")) == ["No longer applies"]
  tab.click("Enter ballots")
  tab.type("Skipped ranks", "Two in a row stop the ballot")
  expect headline(tab) == "Ann started first and won"
}
