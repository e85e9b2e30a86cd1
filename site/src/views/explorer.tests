import json
import random
import test_tabs { BrowserTab, css, open_tab, role }
import ../by_hand { HandCount, ran_out }
import ../rules/ballot_text { add_lines }
import ../rules/contest { Contest }
import ../steps { headline }

with test_tabs

// So few ballots make ties common. Someone is removed and then added again, so that a candidate's
// Id isn't their place in the list.
fn open_random_contest(edit rng: random.Rng) -> (BrowserTab, HandCount) {
  var names: List<Text> = ["Ann", "Bo", "Cy", "Di", "Ed", "Flo"]
  var contest = Contest("Random"), papers = List<List<Text>>()
  rng.shuffle(edit names)
  for name in names { contest.add_candidate(name) }
  contest.remove_candidate(0)
  contest.add_candidate(names[0])
  for _ in 0..12 {
    rng.shuffle(edit names)
    (paper, copies) = (names[..1 + rng.below(5)].list(), 1 + rng.below(3))
    _ = add_lines(edit contest, "{copies}: {paper.join(" > ")}\n1:")
    papers.append(List.filled(copies, paper))
  }

  tab = open_tab("/")
  tab.store(:unsent, "contest", json.encode(contest))
  tab.reload()
  (tab, HandCount { names: names.sorted(), papers })
}

// The page has to pause at each tie that the count by hand comes to, and at no other.
fn count_to_the_end(tab: BrowserTab, edit hand: HandCount, edit rng: random.Rng) {
  var log = List<Text>()
  while hand.winner() is none {
    last = hand.last_placed(hand.out.size)
    loser = last[rng.below(last.size)]
    if last.size > 1 {
      expect headline(tab) == "The count is paused on a tie"
      expect tab.texts(css("fieldset label")).sorted() == last
      expect tab.texts(css(".pile-label:has([aria-label=Tied]) .name")).sorted() == last
      tab.click(role(:radio, loser))
      tab.type("How it was decided", "Toss in round {hand.out.size + 1}")
      tab.click("Record decision")
      expect tab.texts(css(".toast")).any(it => it.contains("Recorded: {loser} is eliminated."))
      log.push("Round {hand.out.size + 1}: {loser} eliminated.")
    }

    hand.out.push(loser)
  }

  expect tab.texts(css(".log b")) == log and tab.count(css(".log .badge")) == 0
  expect headline(tab).words().list().first() == hand.winner()
}

fn expect_piles(tab: BrowserTab, hand: HandCount, round: Int) {
  (valid, exhausted) = (hand.papers.size, hand.pile(ran_out, round).size)
  var labels = hand.standing(round).map(name => "{hand.pile(name, round).size} {name}")
  if exhausted > 0 { labels.push("{exhausted} {ran_out}") }
  expect tab.texts(css(".pile-label[data-round='{round + 1}']")).sorted() == labels.sorted()
  expect tab.texts(css(".ledger dd")) == ["{valid - exhausted}", "+ {exhausted}", "= {valid}"]
}

fn expect_table(tab: BrowserTab, hand: HandCount) {
  rounds = hand.out.size + 1
  rows = tab.texts(css(".figures tbody :is(td, th)"))
    .chunks(rounds + 1)
    .list()
    .map(cells => cells.list())
  for name in hand.names + [ran_out] {
    expect rows.has(
      [name] + List.filled_by(rounds, round => {
        if hand.out[..round].has(name) { return "out" }
        gain = if round == 0 { 0 } else { hand.moved(round - 1, name).size }
        "{if gain == 0 { "" } else { "+{gain} " }}{hand.pile(name, round).size}"
      })
    )
  }

  expect tab.texts(css(".figures .total")) == List.filled(rounds, "{hand.papers.size}")
}

fn expect_transfers(tab: BrowserTab, hand: HandCount, round: Int) {
  expect tab.texts(css(".panel h2")) == ["{hand.out[round]} is eliminated"]
  expect tab.texts(css(".panel blockquote")).join("")
    == if hand.last_placed(round).size > 1 { "Toss in round {round + 1}" } else { "" }

  receivers = tab.texts(css(".bundle .name"))
  expect receivers.sorted()
    == (hand.names + [ran_out]).filter(name => not hand.moved(round, name).is_empty()).sorted()
  expect tab.texts(css(".bundle b")) == receivers.map(name => "{hand.moved(round, name).size}")
  for at, receiver in receivers {
    skips = hand.moved(round, receiver)
      .map(paper => hand.passed_over(paper, round))
      .filter(names => not names.is_empty())
    note = tab.texts(css(".bundles li:nth-child({at + 1}) small")).join("")
    expect if skips.is_empty() { note == "" } else { note.starts_with("{skips.size} skipped ") }
    for name in hand.names {
      expect note.contains(name) == skips.any(names => names.has(name))
    }
  }
}

// Follows the first bundle that's listed for a round.
fn expect_finishes(tab: BrowserTab, hand: HandCount, round: Int) {
  receiver = tab.texts(css(".bundle .name")).first() else return
  tab.click(css(".bundles li:first-child button"))
  ends = hand.moved(round, receiver).map(paper => hand.holder(paper, hand.out.size))
  shown = tab.texts(css(".finishes span:not(.dot)"))
    .map(name => name.replace("Ran out of choices", ran_out))
  expect Set.of(shown) == Set.of(ends)
  expect tab.texts(css(".finishes b")) == shown.map(name => "{ends.count(end => end == name)}")
  tab.click("Stop following")
}

test "the page agrees with a count done paper by paper, through every tie" {
  set_time_limit(2m)
  var rng = random.new(each(0..12))
  var (tab, hand) = open_random_contest(edit rng)
  count_to_the_end(tab, edit hand, edit rng)
  expect_table(tab, hand)
  expect_piles(tab, hand, hand.out.size)
  for round in 0..hand.out.size {
    tab.click("Round {round + 1}")
    expect_piles(tab, hand, round)
    expect_transfers(tab, hand, round)
    expect_finishes(tab, hand, round)
  }
}
