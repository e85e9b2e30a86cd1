import test_tabs { css, open_tab }
import ../steps { choose, headline, overwrite, paste, piles_in, rows, saved_in, start_contest }

with test_tabs

test "a setting recounts at once, is saved, and can be undone" {
  tab = open_tab("/")
  start_contest(tab, ["Ann", "Bo"])
  paste(tab, "3: Ann\n2: Bo\n2: overvote > Bo")
  expect headline(tab) == "Ann won on first choices alone"
  tab.type("An overvote", "Is passed over")
  expect headline(tab) == "Bo won on first choices alone"
  tab.click("Undo")
  expect headline(tab) == "Ann won on first choices alone" and tab.value("An overvote") == "stop"
  tab.click("Redo")
  tab.type("Skipped ranks", "Two in a row stop the ballot")
  tab.reload()
  tab.click("Copy the explanation")
  expect (tab.copied() else "").ends_with(
    "4 of the 7 valid ballots (57.1%). Overvotes were passed over."
  )
  tab.click("Enter ballots")
  expect (tab.value("An overvote"), tab.value("Skipped ranks")) == ("pass_over", "two_stop")
}

test "two tabs that each change a setting at the same time keep both changes" {
  tab = open_tab("/")
  start_contest(tab, ["Ann"])
  saved = saved_in(tab)
  overwrite(tab, saved.replace("pass_over", "two_stop"), is_heard: false)
  tab.type("An overvote", "Is passed over")
  expect (tab.value("An overvote"), tab.value("Skipped ranks")) == ("pass_over", "two_stop")
}

test "a changed setting isn't replaced without asking" {
  tab = open_tab("/")
  tab.click("Enter ballots")
  tab.type("An overvote", "Is passed over")
  choose(tab, "A crowded field")
  expect tab.is_visible("Replace “Mayor of Port Alder”?")
}

test "only two skips in a row stop a ballot, and removing a candidate doesn't join two" {
  tab = open_tab("/")
  start_contest(tab, ["Ann", "Bo", "Cy", "Di"])
  tab.type("Skipped ranks", "Two in a row stop the ballot")
  paste(tab, """
    10: Ann
    9: Bo
    3: Cy > skipped > Cy > skipped > Bo
    4: Cy > skipped > skipped
    2: skipped > Di > skipped > Bo
    1: skipped > skipped > Ann
    """)
  expect tab.texts(css("#totals")) == ["28 valid ballots, and 1 spoiled set aside"]
  tab.click("See the count")
  expect rows(tab) == [
    "Bo | 9 | +2 11 | +3 14",
    "Ann | 10 | 10 | 10",
    "Cy | 7 | 7 | out",
    "Di | 2 | out | out",
    "Exhausted | 0 | 0 | +4 4",
    "with no choice left | 0 | 0 | +4 4",
    "Total | 28 | 28 | 28",
  ]

  tab.click("Enter ballots")
  tab.click("Remove Di")
  tab.reload()
  expect tab.texts(css("#totals")) == ["28 valid ballots, and 1 spoiled set aside"]
  expect piles_in(tab, 1) == ["11 Bo", "10 Ann", "7 Cy"]
  tab.click("Enter ballots")
  expect tab.value("Ballots marked skipped rank > removed > skipped rank > Bo") == "2"
}
