// The button "Settle by first choices", which is on the form for a tie.
import test_tabs { css, role }
import ../rules/samples { one_tie }
import ../steps {
  decide, headline, log_entries, open_elsewhere, open_pasted, overwrite, piles_in, rows, saved_in,
  settle,
}

with test_tabs

const two_ties = "8000: Ann\n5000: Bo\n3000: Cy > Bo\n2000: Di > Cy"

test "first choices settle a tie whatever is in the form, and that's saved and downloaded" {
  here = open_pasted(one_tie)
  expect here.has_text(css("#explanation"), "Bo and Cy are tied for last in round 2, with 5 votes")
  here.click(role(:radio, "Bo"))
  here.type("How it was decided", "Coin toss")
  settle(here)
  expect here.is_visible("Settled 1 tie by first choices.")
  here.click("Enter ballots")
  here.click("Download")
  there = open_elsewhere(here.downloads()[0].body)
  here.reload()
  for tab in [here, there] {
    expect log_entries(tab) == ["Round 2: Cy eliminated.", "Fewest first choices: 3, against 5"]
    expect piles_in(tab, 3) == ["10 Bo", "8 Ann"] and headline(tab) == "Bo started second and won"
  }
}

test "one press settles two ties, as one step to undo and redo" {
  both: List<Text> = [
    "Round 2: Cy eliminated.",
    "Fewest first choices: 3,000, against 5,000",
    "Round 3: Bo eliminated.",
    "Fewest first choices: 5,000, against 8,000",
  ]

  tab = open_pasted(two_ties)
  before = saved_in(tab)
  settle(tab)
  expect tab.is_visible("Settled 2 ties by first choices.") and log_entries(tab) == both
  expect piles_in(tab, 4) == ["8,000 Ann", "10,000 Exhausted"]
  tab.click("Undo")
  expect log_entries(tab) == [] and tab.is_visible("Who is eliminated in round 2?")
  expect saved_in(tab) == before
  tab.click("Redo")
  expect log_entries(tab) == both and headline(tab) == "Ann started first and won"

  // The button isn't a setting, so a tie whose decision is withdrawn waits.
  tab.click("Withdraw the decision against Bo in round 3")
  expect log_entries(tab) == both[..2] and tab.is_visible("Who is eliminated in round 3?")
}

test "a later tie keeps the decision that it has" {
  tab = open_pasted(two_ties)
  decide(tab, "Cy")
  decide(tab, "Ann")
  tab.click("Withdraw the decision against Cy in round 2")
  settle(tab)
  expect tab.is_visible("Settled 1 tie by first choices.")
  expect log_entries(tab) == [
    "Round 3: Ann eliminated.",
    "Coin toss",
    "Round 2: Cy eliminated.",
    "Fewest first choices: 3,000, against 5,000",
  ]

  expect piles_in(tab, 4) == ["8,000 Bo", "10,000 Exhausted"]
  expect headline(tab) == "Bo started second and won"
}

test "of three who are tied, only the one with the fewest first choices goes out" {
  tab = open_pasted("9: Ann\n6: Bo > Ann\n5: Cy\n4: Di > Cy\n2: Ed > Di\n1: Ed > Cy")
  expect tab.has_text(css("#explanation"), "Bo, Cy and Di are tied for last in round 2, with 6")
  settle(tab)
  expect log_entries(tab) == ["Round 2: Di eliminated.", "Fewest first choices: 4, against 5 and 6"]
  expect rows(tab).has("Bo | 6 | 6 | 6 | out")
  expect piles_in(tab, 4) == ["15 Ann", "10 Cy", "2 Exhausted"]
}

test "a press looks back to round 1, and not to the round before the tie" {
  tab = open_pasted("12: Ann\n6: Bo\n5: Cy > Bo\n2: Di > Bo\n1: Di > Cy\n2: Ed > Cy")
  expect rows(tab).has("Cy | 5 | +2 7 | +1 8") and rows(tab).has("Bo | 6 | 6 | +2 8")
  settle(tab)
  expect log_entries(tab) == ["Round 3: Cy eliminated.", "Fewest first choices: 5, against 6"]
  expect piles_in(tab, 4) == ["13 Bo", "12 Ann", "3 Exhausted"]
}

test "first choices are as the settings read them, and a reason outlasts a change to those" {
  tab = open_pasted("8: Ann\n4: Bo\n3: Cy\n2: overvote > Cy\n1: Di > Bo")
  tab.click("Enter ballots")
  tab.type("An overvote", "Is passed over")
  tab.click("See the count")
  settle(tab)
  entry: List<Text> = ["Round 2: Bo eliminated.", "Fewest first choices: 4, against 5"]
  expect log_entries(tab) == entry and piles_in(tab, 3) == ["8 Ann", "5 Cy", "5 Exhausted"]

  tab.click("Enter ballots")
  tab.type("An overvote", "Stops the ballot")
  tab.click("See the count")
  expect log_entries(tab) == entry + ["No longer applies"]
  expect piles_in(tab, 3) == ["8 Ann", "5 Bo", "3 Exhausted"]

  tab.click("Enter ballots")
  tab.type("An overvote", "Is passed over")
  tab.click("See the count")
  expect log_entries(tab) == entry
}

test "a press says why it stopped, and one that settles nothing leaves nothing to undo" {
  tab = open_pasted("8: Ann\n8: Bo\n5: Cy\n3: Di\n2: Ed > Di")
  why = "Ann and Bo share the fewest, so the tie in round 4 still needs a decision."
  for settled in ["1 tie", "0 ties"] {
    settle(tab)
    expect tab.is_visible("Settled {settled} by first choices. {why}")
    expect log_entries(tab) == ["Round 2: Di eliminated.", "Fewest first choices: 3, against 5"]
    expect tab.is_visible("Who is eliminated in round 4?") and tab.count(css("input:checked")) == 0
  }

  tab.click("Undo")
  expect log_entries(tab) == [] and tab.is_visible("Who is eliminated in round 2?")
}

test "a press is refused if another tab has just decided its tie" {
  tab = open_pasted(two_ties)
  decide(tab, "Cy")
  decided = saved_in(tab)
  tab.click("Undo")
  overwrite(tab, decided, is_heard: false)
  settle(tab)
  expect tab.is_visible("That tie is no longer waiting for a decision.")
  expect saved_in(tab) == decided
}

test "a press goes by the first choices that another tab has just saved" {
  tab = open_pasted(two_ties)
  saved = saved_in(tab)
  corrected = saved.replace("3000", "4000").replace("2000", "1000")
  overwrite(tab, corrected, is_heard: false)
  settle(tab)
  expect log_entries(tab)
    == ["Round 2: Cy eliminated.", "Fewest first choices: 4,000, against 5,000"]
}
