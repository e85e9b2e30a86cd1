import random
import test_tabs { BrowserTab, css }
import ../rules/samples { one_tie, random_contest }
import ../steps {
  decide, enter, log_entries, open_elsewhere, open_pasted, open_saved, paste, piles_in, settle,
}
import ../story/lists { listed }

with test_tabs

fn correct(tab: BrowserTab, marked: Str, ballots: Int) {
  enter(tab, "Ballots marked {marked}", "{ballots}")
}

fn warning(round: Int, loser: Str, firsts: Str) -> Text {
  "{loser} goes out in round {round} for having the fewest first choices, but doesn't now have "
    + "fewer than everyone else in that tie. First choices are now {firsts}. The decision still "
    + "applies, and can be withdrawn under “Decisions on ties”."
}

// They have to be the same on both screens and in the log. This leaves the tab on the count.
fn warnings_in(tab: BrowserTab) -> List<Text> {
  tab.click("Enter ballots")
  shown = tab.texts(css("main .alert"))
  tab.click("The count")
  expect tab.texts(css(".summary .alert")) == shown
  expect tab.texts(css(".log li .alert")).sorted() == shown.sorted()
  shown
}

test "a decision by first choices is warned of once its candidate no longer has the fewest" {
  here = open_pasted(one_tie)
  settle(here)
  expect warnings_in(here) == []

  here.click("Enter ballots")
  correct(here, "Bo", 3)
  correct(here, "Cy > Bo", 5)
  here.click("Remove ballots marked Di > Cy > Bo")
  paste(here, "2: Di > Bo")
  outdated = [warning(2, "Cy", "3 for Bo and 5 for Cy")]
  expect warnings_in(here) == outdated

  here.click("Enter ballots")
  here.click("Download")
  there = open_elsewhere(here.downloads()[0].body)
  here.reload()
  for tab in [here, there] {
    expect warnings_in(tab) == outdated and piles_in(tab, 3) == ["10 Bo", "8 Ann"]
    expect log_entries(tab) == ["Round 2: Cy eliminated.", "Fewest first choices: 3, against 5"]
  }

  here.click("Withdraw the decision against Cy in round 2")
  settle(here)
  expect warnings_in(here) == [] and piles_in(here, 3) == ["8 Ann", "5 Cy", "5 Exhausted"]
}

test "there's no warning while the candidate has the fewest, or the decision doesn't apply" {
  tab = open_pasted(one_tie)
  settle(tab)
  entry = log_entries(tab)
  tab.click("Enter ballots")
  correct(tab, "Cy > Bo", 4)
  correct(tab, "Di > Cy > Bo", 1)
  expect warnings_in(tab) == [] and log_entries(tab) == entry

  tab.click("Enter ballots")
  correct(tab, "Bo", 4)
  expect warnings_in(tab) == [] and log_entries(tab) == entry + ["No longer applies"]

  tab.click("Enter ballots")
  paste(tab, "1: Di > Bo")
  expect warnings_in(tab) == [warning(2, "Cy", "4 for Bo and 4 for Cy")]
    and log_entries(tab) == entry
  tab.click("Undo")
  expect warnings_in(tab) == []
}

test "a warning doesn't cost the click that brings it on, and goes with its candidate" {
  tab = open_pasted(one_tie)
  settle(tab)
  tab.click("Enter ballots")
  correct(tab, "Cy > Bo", 5)
  tab.click("Remove ballots marked Di > Cy > Bo")
  paste(tab, "1: Di > Bo")
  tab.type("Ballots marked Bo", "4")
  tab.click("Rank Ann")
  expect tab.attribute("Rank Ann", "aria-pressed") == "true"
  expect warnings_in(tab) == [warning(2, "Cy", "4 for Bo and 5 for Cy")]

  tab.click("Enter ballots")
  tab.click("Remove Cy")
  expect warnings_in(tab) == []
}

// A reason that's typed by hand can go with any figures, as one that has outlived them does.
test "whoever goes out for the fewest first choices has fewer than the others, or the page warns" {
  seed = each(0..40)
  var (contest, hand) = random_contest(seed)
  var rng = random.new(seed), expected = List<Text>()
  tab = open_saved(contest)
  while hand.winner() is none {
    last = hand.last_placed(hand.out.size)
    loser = last[rng.below(last.size)]
    hand.out.push(loser)
    if last.size == 1 { continue }

    is_by_first_choices = rng.below(4) > 0
    decide(
      tab,
      loser,
      "{if is_by_first_choices { "" } else { "Not " }}Fewest first choices: 1, against 2",
    )
    if is_by_first_choices and hand.look_back(last)?.0 != loser {
      firsts = last.map(name => "{hand.pile(name, 0).size} for {name}")
      expected.push(warning(hand.out.size, loser, listed(firsts)))
    }

    expect warnings_in(tab) == expected
  }
}

test "a reason that's typed by hand is warned of too, but not in the text that's copied" {
  tab = open_pasted("8: Ann\n5: Bo\n3: Cy > Bo\n2: Di > Cy")
  decide(tab, "Bo", reason: "Fewest first choices: by hand")
  expect warnings_in(tab) == [warning(2, "Bo", "5 for Bo and 3 for Cy")]
  tab.click("Copy the explanation")
  expect tab.copied()
    == "Untitled contest: Ann started first and won\n\nAnn began with 8 first choices, ahead but "
      + "short of a majority. Over 2 eliminations, transfers added 0 votes. A recorded decision "
      + "settled a tie on the way. Ann led in every round, and won with 8 of the 13 ballots still in "
      + "play (61.5%, or 44.4% of all valid ballots)."
}
