import random
import test_tabs { css, open_tab, role }
import ./rules/ballots { Id }
import ./rules/contest { Contest }
import ./rules/marks { ranked }
import ./steps { choose, headline, open_saved, paste, piles, piles_in, saved_in, start_contest }

with test_tabs

test "every screen fits a phone" {
  tab = open_tab("/")
  tab.resize(375, 800)
  for step in ["Whole count", "Sofia Reyes", "+1,786 Sofia Reyes", "Enter ballots"] {
    tab.click(step)
    expect not tab.overflows_horizontally(css("html"))
  }
}

test "so do the example of marks and the dialog for sheets" {
  tab = open_tab("/")
  tab.resize(375, 800)
  choose(tab, "Ballots as voters mark them")
  for step in ["Exhausted", "+553 Pia Walsh", "Enter ballots", "Import a sheet"] {
    tab.click(step)
    expect not tab.overflows_horizontally(css("html, dialog"))
  }
}

test "random use never breaks the page" {
  set_time_limit(2m)
  tab = open_tab("/")
  tab.click(each("The count", "Enter ballots"))
  tab.run_random_steps(60)
}

test "a double click decides one tie, and not the next as well" {
  tab = open_tab("/")
  start_contest(tab, ["Ann", "Bo", "Cy", "Di", "Ed"])
  paste(tab, "1: Ann\n1: Bo")
  tab.click("See the count")
  tab.double_click("Draw lots")
  expect tab.count(css(".log li")) == 1
}

test "a double click removes one row, and not the one that takes its place" {
  tab = open_tab("/")
  start_contest(tab, ["Ann", "Bo", "Cy"])
  paste(tab, "1: Ann\n2: Bo\n4: Cy")
  tab.double_click("Remove ballots marked Ann")
  expect tab.texts(css("#totals")) == ["6 valid ballots"]
  tab.double_click("Remove Ann")
  expect tab.count(css(".line")) == 2
}

// A browser counts this as two characters.
const ferry = "🚢"

test "every field saves all of a text that's at its limit, and refuses one that's longer" {
  (field, limit) =
    each(("Contest", 80), ("New candidate", 40), ("Name of Eider", 40), ("How it was decided", 200))
  extra = each(0, 1)
  tab = open_tab("/")
  choose(tab, "A tie that decides it")
  tab.click(role(:radio, "Dauntless"))
  if field != "How it was decided" { tab.click("Enter ballots") }
  tab.type(field, "")
  tab.paste(field, ferry.repeat(limit + extra))
  tab.press("enter")

  saved = saved_in(tab)
  expect saved.split_text(ferry).list().size - 1 == if extra == 0 { limit } else { 0 }
  expect tab.screen().contains("to {limit} characters.") == (extra > 0)
}

test "the smallest contests can be explored" {
  tab = open_tab("/")
  start_contest(tab, ["Ann", "Bo"])
  paste(tab, "Ann")
  tab.click("See the count")
  expect piles(tab) == ["1 Ann", "0 Bo"] and tab.is_disabled("Replay")
  for name in ["Bo", "Exhausted"] {
    tab.click(name)
    expect tab.is_visible("No ballots came here.")
  }

  tab.click("1 first choices")
  expect tab.texts(css(".panel h2")) == ["1 first choice for Ann"]
}

// Ten candidates, with each ballot marked at random.
fn large_contest(ballots: Int, most_alike: Int = 50) -> Contest {
  var contest = Contest("Large"), rng = random.new(7)
  for n in 0..10 {
    contest.add_candidate("Candidate with the long name number {n}")
  }

  for _ in 0..ballots {
    var ranking = List.filled_by(10, id => Id(id))
    rng.shuffle(edit ranking)
    ranking.truncate(1 + rng.below(7))
    contest.add_ballots(ranked(ranking), 1 + rng.below(most_alike))
  }

  contest
}

test "a full field with thousands of rankings adds up in every round" {
  set_time_limit(2m)
  contest = large_contest(5000)
  valid = contest.stacks().sum(stack => Int(stack.ballots)).with_commas()
  tab = open_saved(contest)
  expect tab.texts(css(".figures .total")) == List.filled(9, valid)
  tab.click(css(".terms li:first-child button"))
  expect tab.count(css(".marked b")) == 6
  tab.click(css(".panel > button"))
  expect tab.count(css(".marked b")) > 100
}

const boxes_with_figures: List<Text> = [
  "html", ".terms li", ".label-slot", ".panel", ".bundle", ".spoke", ".history li", ".finishes",
  ".marked",
]

test "with long names and millions of ballots, no figure is cut off or runs into the next" {
  set_time_limit(2m)
  tab = open_saved(large_contest(200, most_alike: 1_000_000))
  tab.resize(each(1280, 375), 800)
  for step in [
    ".chip:first-child",
    ".chip.color-3",
    ".terms li:last-child button",
    "[role=tab]:last-child",
  ] {
    tab.click(css(step))
    expect boxes_with_figures.filter(
      box => tab.count(css(box)) > 0 and tab.overflows_horizontally(css(box))
    ) == []
  }
}

test "README.md's example runs as it's shown" {
  tab = open_tab("/")
  start_contest(tab, ["Ann", "Bo", "Cy", "Di"])
  paste(tab, "40: Ann\n35: Bo\n12: Cy > Di > Bo\n5: Cy\n8: Di > Bo")
  tab.click("See the count")
  expect headline(tab) == "Bo started second and won"
  expect tab.texts(css("#explanation")) == [
    "Bo began with 35 first choices, 5 behind Ann. Over 2 eliminations, transfers added 20 votes, "
      + "while Ann gained 0. Bo took the lead in round 2, and won with 55 of the 95 ballots still in "
      + "play (57.9%, or 55.0% of all valid ballots).",
  ]

  expect tab.texts(css(".bundle :is(.name, b, small)"))
    == ["First choices", "35", "From Di", "8", "From Cy", "12", "12 skipped Di, already out"]
  tab.click(css(".bundle .name", text: "From Cy"))
  expect tab.texts(css(".panel h2")) == ["12 ballots from Cy to Bo"]
  expect piles(tab) == ["12 Cy", "12 Cy", "12 Bo"]
  expect tab.is_visible("Where they finished")
  expect tab.texts(css(".finishes :is(span:not(.dot), small, b)")) == ["Bo", "100.0%", "12"]
  tab.click("Stop following")
  expect piles_in(tab, 3) == ["55 Bo", "40 Ann", "5 Exhausted"]
}
