import random
import test_tabs { BrowserTab, css, open_tab, role, wait }
import ../rules/labels { listed }
import ../rules/samples { random_contest }
import ../steps {
  choose, decide, enter, headline, open_elsewhere, open_saved, overwrite, paste, piles_in, rows,
  saved_in, start_contest,
}

with test_tabs

fn open_tie() -> BrowserTab {
  tab = open_tab("/")
  choose(tab, "A tie that decides it")
  tab
}

test "a tie pauses the count, with nobody chosen" {
  tab = open_tie()
  expect headline(tab) == "The count is paused on a tie"
  expect tab.texts(css("fieldset label")) == ["Cormorant", "Dauntless"]
  expect tab.count(css("input:checked")) == 0
  expect tab.texts(css(".rounds button")) == ["Round 1", "Round 2"]
  expect tab.texts(css(".ledger dd")) == ["386", "+ 4", "= 390"]
}

test "a paused count says who is tied, and calls nobody finished" {
  tab = open_tie()
  expect tab.has_text(
    css("#explanation"),
    "Cormorant and Dauntless are tied for last in round 2, with 79 votes each.",
  )
  expect tab.texts(css(".story")) == [
    "It takes 194 votes to win, and nobody has that. Cormorant and Dauntless have 79 each. "
      + "The votes can't separate them, so someone has to decide.",
  ]

  for (name, ending) in [("Dauntless", "Tied for last"), ("Bluebell", "Still standing")] {
    tab.click(css(".chip", text: name))
    expect tab.texts(css(".ending")) == [ending]
  }

  tab.press_in("88 first choices for Bluebell", "enter")
  expect tab.is_visible("Where they are at the pause")
}

test "the rounds tell of the decision, and of the win that it led to" {
  tab = open_tie()
  decide(tab, "Cormorant")

  // Dauntless has 67 + 12 + 52 + 50, and Albatross 94 + 38 + 38.
  expect tab.texts(css(".story")) == ["It takes 176 votes to win, and Dauntless has 181."]
  tab.click("Round 2")
  expect tab.texts(css(".story")) == [
    "It takes 194 votes to win, and nobody has that. Cormorant and Dauntless tied for last with "
      + "79 each, and a recorded decision settled it.",
  ]

  tab.click("Dauntless")
  expect tab.texts(css(".history small")) == ["fourth", "joint third", "second", "first"]
}

test "a decision needs a candidate and a reason" {
  tab = open_tie()
  tab.click("Record decision")
  expect tab.is_visible("Choose who is eliminated.")
  tab.click(role(:radio, "Dauntless"))
  for reason in ["  ", "\u{200b}"] {
    tab.type("How it was decided", reason)
    tab.click("Record decision")
    expect tab.is_visible("Say how it was decided, for the record.")
    expect headline(tab) == "The count is paused on a tie"
  }
}

test "a reason that's too long is refused and kept in its field, and isn't recorded cut short" {
  tab = open_tie()
  reason = "Both agents agreed to a coin toss. ".repeat(6) + "Dauntless objected."
  tab.click(role(:radio, "Dauntless"))
  tab.paste("How it was decided", reason)
  tab.click("Record decision")
  expect tab.texts(css(".log .reason")) == []
  expect tab.screen().contains("Keep the reason to 200 characters.")
  expect tab.value("How it was decided") == reason
}

test "the decision is kept, and withdrawing it lets the other one be made" {
  tab = open_tie()
  decide(tab, "Cormorant")
  tab.reload()
  expect headline(tab) == "Dauntless started fourth and won"
  expect tab.texts(css(".terms b")) == ["67", "+12", "+52", "+50"]
  expect tab.texts(css(".log b, .log .reason")) == ["Round 2: Cormorant eliminated.", "Coin toss"]
  tab.click("Withdraw the decision against Cormorant in round 2")
  expect tab.count(css("input:checked")) == 0
  decide(tab, "Dauntless")
  expect headline(tab) == "Albatross started first and won"
}

test "drawing lots can go either way, and is recorded" {
  tab = open_tie()
  var results = Set<Text>()
  for _ in 0..12 {
    tab.click("Draw lots")
    expect tab.texts(css(".log .reason")) == ["Lots drawn at random by this page"]
    results.add(headline(tab))
    tab.click("Undo")
  }

  expect results.size == 2
}

// Ann leads, and the other four are tied for last.
fn open_four_way_tie() -> BrowserTab {
  tab = open_tab("/")
  start_contest(tab, ["Bo", "Ann", "Cy", "Di", "Ed"])
  paste(tab, "2: Ann\nBo\nCy\nDi\nEd")
  tab.click("See the count")
  tab
}

test "lots can fall on any of four who are tied, and on nobody else" {
  tab = open_four_way_tie()
  var losers = Set<Text>()
  for _ in 0..40 {
    tab.click("Draw lots")
    for name in tab.texts(css(".pile-label:has([aria-label=Eliminated]) .name")) {
      losers.add(name)
    }

    tab.click("Undo")
  }

  expect losers == Set<Text>.of(["Bo", "Cy", "Di", "Ed"])
}

test "whoever is chosen goes out, and the next tie starts with nobody chosen" {
  tab = open_four_way_tie()
  tied: List<Text> = ["Bo", "Cy", "Di", "Ed"]
  loser = tied[each(0..4)]
  decide(tab, loser)
  expect tab.texts(css(".pile-label:has([aria-label=Eliminated]) .name")) == [loser]
  expect tab.texts(css("fieldset label")) == tied.filter(name => name != loser)
  expect tab.texts(css("legend")) == ["Who is eliminated in round 2?"]
  expect tab.count(css("input:checked")) == 0 and tab.value("How it was decided") == ""
}

test "two tabs can't both decide one tie" {
  here = open_tie()
  paused = saved_in(here)
  decide(here, "Cormorant")
  decided = saved_in(here)

  // The other tab's decision is saved just before this one's, which hasn't heard of it yet.
  overwrite(here, paused)
  wait(1s)
  overwrite(here, decided, is_heard: false)
  decide(here, "Dauntless")
  expect here.is_visible("That tie is no longer waiting for a decision.")
  expect saved_in(here) == decided
}

const settle = "Settle by first choices"
const one_tie = "8: Ann\n5: Bo\n3: Cy > Bo\n2: Di > Cy > Bo"
const two_ties = "8000: Ann\n5000: Bo\n3000: Cy > Bo\n2000: Di > Cy"

fn open_pasted(lines: Str) -> BrowserTab {
  tab = open_tab("/")
  start_contest(tab, ["Ann", "Bo", "Cy", "Di", "Ed"].filter(name => lines.contains(name)))
  paste(tab, lines)
  tab.click("See the count")
  tab
}

fn log_of(tab: BrowserTab) -> List<Text> { tab.texts(css(".log :is(b, .reason, .badge)")) }

test "first choices settle a tie whatever is in the form, and that's saved and downloaded" {
  here = open_pasted(one_tie)
  expect here.has_text(css("#explanation"), "Bo and Cy are tied for last in round 2, with 5 votes")
  here.click(role(:radio, "Bo"))
  here.type("How it was decided", "Coin toss")
  here.click(settle)
  expect here.is_visible("Settled 1 tie by first choices.")
  here.click("Enter ballots")
  here.click("Download")
  there = open_elsewhere(here.downloads()[0].body)
  here.reload()
  for tab in [here, there] {
    expect log_of(tab) == ["Round 2: Cy eliminated.", "Fewest first choices: 3, against 5"]
    expect piles_in(tab, 3) == ["10 Bo", "8 Ann"] and headline(tab) == "Bo started second and won"
  }
}

test "one press settles two ties, as one step to undo and redo" {
  both: List<Text> = [
    "Round 2: Cy eliminated.",
    "Fewest first choices: 3,000, against 5,000",
    "Round 3: Bo eliminated.",
    "Fewest first choices: 5,000, against 8,000",
  ]

  tab = open_pasted(two_ties)
  before = saved_in(tab)
  tab.click(settle)
  expect tab.is_visible("Settled 2 ties by first choices.") and log_of(tab) == both
  expect piles_in(tab, 4) == ["8,000 Ann", "10,000 Exhausted"]
  tab.click("Undo")
  expect log_of(tab) == [] and tab.is_visible("Who is eliminated in round 2?")
  expect saved_in(tab) == before
  tab.click("Redo")
  expect log_of(tab) == both and headline(tab) == "Ann started first and won"

  // The button isn't a setting, so a tie whose decision is withdrawn waits.
  tab.click("Withdraw the decision against Bo in round 3")
  expect log_of(tab) == both[..2] and tab.is_visible("Who is eliminated in round 3?")
}

test "a later tie keeps the decision that it has" {
  tab = open_pasted(two_ties)
  decide(tab, "Cy")
  decide(tab, "Ann")
  tab.click("Withdraw the decision against Cy in round 2")
  tab.click(settle)
  expect tab.is_visible("Settled 1 tie by first choices.")
  expect log_of(tab) == [
    "Round 3: Ann eliminated.",
    "Coin toss",
    "Round 2: Cy eliminated.",
    "Fewest first choices: 3,000, against 5,000",
  ]

  expect piles_in(tab, 4) == ["8,000 Bo", "10,000 Exhausted"]
  expect headline(tab) == "Bo started second and won"
}

test "of three who are tied, only the one with the fewest first choices goes out" {
  tab = open_pasted("9: Ann\n6: Bo > Ann\n5: Cy\n4: Di > Cy\n2: Ed > Di\n1: Ed > Cy")
  expect tab.has_text(css("#explanation"), "Bo, Cy and Di are tied for last in round 2, with 6")
  tab.click(settle)
  expect log_of(tab) == ["Round 2: Di eliminated.", "Fewest first choices: 4, against 5 and 6"]
  expect rows(tab).has("Bo | 6 | 6 | 6 | out")
  expect piles_in(tab, 4) == ["15 Ann", "10 Cy", "2 Exhausted"]
}

test "a press looks back to round 1, and not to the round before the tie" {
  tab = open_pasted("12: Ann\n6: Bo\n5: Cy > Bo\n2: Di > Bo\n1: Di > Cy\n2: Ed > Cy")
  expect rows(tab).has("Cy | 5 | +2 7 | +1 8") and rows(tab).has("Bo | 6 | 6 | +2 8")
  tab.click(settle)
  expect log_of(tab) == ["Round 3: Cy eliminated.", "Fewest first choices: 5, against 6"]
  expect piles_in(tab, 4) == ["13 Bo", "12 Ann", "3 Exhausted"]
}

test "first choices are as the settings read them, and a reason outlasts a change to those" {
  tab = open_pasted("8: Ann\n4: Bo\n3: Cy\n2: overvote > Cy\n1: Di > Bo")
  tab.click("Enter ballots")
  tab.type("An overvote", "Is passed over")
  tab.click("See the count")
  tab.click(settle)
  entry: List<Text> = ["Round 2: Bo eliminated.", "Fewest first choices: 4, against 5"]
  expect log_of(tab) == entry and piles_in(tab, 3) == ["8 Ann", "5 Cy", "5 Exhausted"]

  tab.click("Enter ballots")
  tab.type("An overvote", "Stops the ballot")
  tab.click("See the count")
  expect log_of(tab) == entry + ["No longer applies"]
  expect piles_in(tab, 3) == ["8 Ann", "5 Bo", "3 Exhausted"]

  tab.click("Enter ballots")
  tab.type("An overvote", "Is passed over")
  tab.click("See the count")
  expect log_of(tab) == entry
}

test "a press says why it stopped, and one that settles nothing leaves nothing to undo" {
  tab = open_pasted("8: Ann\n8: Bo\n5: Cy\n3: Di\n2: Ed > Di")
  why = "Ann and Bo share the fewest, so the tie in round 4 still needs a decision."
  for settled in ["1 tie", "0 ties"] {
    tab.click(settle)
    expect tab.is_visible("Settled {settled} by first choices. {why}")
    expect log_of(tab) == ["Round 2: Di eliminated.", "Fewest first choices: 3, against 5"]
    expect tab.is_visible("Who is eliminated in round 4?") and tab.count(css("input:checked")) == 0
  }

  tab.click("Undo")
  expect log_of(tab) == [] and tab.is_visible("Who is eliminated in round 2?")
}

test "a press is refused if another tab has just decided its tie" {
  tab = open_pasted(two_ties)
  decide(tab, "Cy")
  decided = saved_in(tab)
  tab.click("Undo")
  overwrite(tab, decided, is_heard: false)
  tab.click(settle)
  expect tab.is_visible("That tie is no longer waiting for a decision.")
  expect saved_in(tab) == decided
}

test "a press goes by the first choices that another tab has just saved" {
  tab = open_pasted(two_ties)
  saved = saved_in(tab)
  corrected = saved.replace("3000", "4000").replace("2000", "1000")
  overwrite(tab, corrected, is_heard: false)
  tab.click(settle)
  expect log_of(tab) == ["Round 2: Cy eliminated.", "Fewest first choices: 4,000, against 5,000"]
}

fn correct(tab: BrowserTab, marked: Str, ballots: Int) {
  enter(tab, "Ballots marked {marked}", "{ballots}")
}

fn warning(round: Int, loser: Str, firsts: Str) -> Text {
  "{loser} goes out in round {round} for having the fewest first choices, but doesn't now have "
    + "fewer than everyone else in that tie. First choices are now {firsts}. The decision still "
    + "applies, and can be withdrawn under “Decisions on ties”."
}

// They have to be the same on both screens and in the log. This leaves the tab on the count.
fn warnings(tab: BrowserTab) -> List<Text> {
  tab.click("Enter ballots")
  shown = tab.texts(css("main .alert"))
  tab.click("The count")
  expect tab.texts(css(".summary .alert")) == shown
  expect tab.texts(css(".log li .alert")).sorted() == shown.sorted()
  shown
}

test "a decision by first choices is warned of once its candidate no longer has the fewest" {
  here = open_pasted(one_tie)
  here.click(settle)
  expect warnings(here) == []

  here.click("Enter ballots")
  correct(here, "Bo", 3)
  correct(here, "Cy > Bo", 5)
  here.click("Remove ballots marked Di > Cy > Bo")
  paste(here, "2: Di > Bo")
  outdated = [warning(2, "Cy", "3 for Bo and 5 for Cy")]
  expect warnings(here) == outdated

  here.click("Enter ballots")
  here.click("Download")
  there = open_elsewhere(here.downloads()[0].body)
  here.reload()
  for tab in [here, there] {
    expect warnings(tab) == outdated and piles_in(tab, 3) == ["10 Bo", "8 Ann"]
    expect log_of(tab) == ["Round 2: Cy eliminated.", "Fewest first choices: 3, against 5"]
  }

  here.click("Withdraw the decision against Cy in round 2")
  here.click(settle)
  expect warnings(here) == [] and piles_in(here, 3) == ["8 Ann", "5 Cy", "5 Exhausted"]
}

test "there's no warning while the candidate has the fewest, or the decision doesn't apply" {
  tab = open_pasted(one_tie)
  tab.click(settle)
  entry = log_of(tab)
  tab.click("Enter ballots")
  correct(tab, "Cy > Bo", 4)
  correct(tab, "Di > Cy > Bo", 1)
  expect warnings(tab) == [] and log_of(tab) == entry

  tab.click("Enter ballots")
  correct(tab, "Bo", 4)
  expect warnings(tab) == [] and log_of(tab) == entry + ["No longer applies"]

  tab.click("Enter ballots")
  paste(tab, "1: Di > Bo")
  expect warnings(tab) == [warning(2, "Cy", "4 for Bo and 4 for Cy")] and log_of(tab) == entry
  tab.click("Undo")
  expect warnings(tab) == []
}

test "a warning doesn't cost the click that brings it on, and goes with its candidate" {
  tab = open_pasted(one_tie)
  tab.click(settle)
  tab.click("Enter ballots")
  correct(tab, "Cy > Bo", 5)
  tab.click("Remove ballots marked Di > Cy > Bo")
  paste(tab, "1: Di > Bo")
  tab.type("Ballots marked Bo", "4")
  tab.click("Rank Ann")
  expect tab.attribute("Rank Ann", "aria-pressed") == "true"
  expect warnings(tab) == [warning(2, "Cy", "4 for Bo and 5 for Cy")]

  tab.click("Enter ballots")
  tab.click("Remove Cy")
  expect warnings(tab) == []
}

// A reason that's typed by hand can go with any figures, as one that has outlived them does.
test "whoever goes out for the fewest first choices has fewer than the others, or the page warns" {
  seed = each(0..40)
  var (contest, hand) = random_contest(seed)
  var rng = random.new(seed), expected = List<Text>()
  tab = open_saved(contest)
  while hand.winner() is none {
    last = hand.last_placed(hand.out.size)
    loser = last[rng.below(last.size)]
    hand.out.push(loser)
    if last.size == 1 { continue }

    is_by_first_choices = rng.below(4) > 0
    decide(
      tab,
      loser,
      "{if is_by_first_choices { "" } else { "Not " }}Fewest first choices: 1, against 2",
    )
    if is_by_first_choices and hand.look_back(last)?.0 != loser {
      firsts = last.map(name => "{hand.pile(name, 0).size} for {name}")
      expected.push(warning(hand.out.size, loser, listed(firsts)))
    }

    expect warnings(tab) == expected
  }
}
