import test_tabs { css, open_tab }
import ../steps { choose, headline }

with test_tabs

test "correcting or removing a stack recounts at once" {
  tab = open_tab("/")
  tab.click("Enter ballots")
  tab.type("Ballots marked Victor Hale", "2468")
  tab.press("enter")
  expect headline(tab) == "Victor Hale started first and won"
  tab.click("Remove ballots marked Erik Lind > Victor Hale")
  expect tab.texts(css("#totals")) == ["11,808 valid ballots, and 46 blank set aside"]
  expect headline(tab) == "Imani Okafor started second and won"
}

test "a correction that isn't a number changes nothing" {
  tab = open_tab("/")
  tab.click("Enter ballots")
  tab.type("Ballots marked Victor Hale", "0")
  tab.press("enter")
  expect tab.is_disabled("Undo")
}

test "a decision lapses when its tie changes, and is asked for again" {
  tab = open_tab("/")
  choose(tab, "A tie that decides it")
  tab.click("Draw lots")
  tab.click("Enter ballots")
  for (marked, ballots) in [("Dauntless", "10"), ("Cormorant > Bluebell", "21")] {
    tab.type("Ballots marked {marked}", ballots)
    tab.press("enter")
  }

  tab.click("See the count")
  expect headline(tab) == "The count is paused on a tie"
  expect tab.texts(css(".log .badge")) == ["No longer applies"]
  tab.click("Draw lots")
  expect tab.count(css(".log li")) == 2 and tab.count(css(".log .badge")) == 1

  // Both are for round 2, and withdrawing either one leaves the other.
  for (withdrawn, kept, lapsed) in [(2, 79, 1), (1, 80, 0)] {
    tab.click(css(".log li:nth-child({withdrawn}) button"))
    expect tab.count(css(".log li")) == 1 and tab.count(css(".log .badge")) == lapsed
    expect tab.has_text(css(".log small"), "Cormorant and Dauntless had {kept} votes each.")
    tab.click("Undo")
  }
}
