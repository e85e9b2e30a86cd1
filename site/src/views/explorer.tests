import random
import test_tabs { BrowserTab, css }
import ../by_hand { HandCount, ran_out }
import ../rules/ballot_text { add_lines }
import ../rules/contest { Contest }
import ../rules/marks { Settings }
import ../rules/samples { every_setting, hand_count_for }
import ../steps { decide, headline, open_saved, piles_in }

with test_tabs

// So few ballots make ties common. Someone is removed and then added again, so that a candidate's
// Id isn't their place in the list. With `settings`, the voters make slips.
fn open_random_contest(edit rng: random.Rng, settings: Settings?) -> (BrowserTab, HandCount) {
  var names: List<Text> = ["Ann", "Bo", "Cy", "Di", "Ed", "Flo"]
  var contest = Contest("Random")
  var hand = hand_count_for(names.map(name => name[..]), settings else Settings {})
  if settings is some(chosen) { contest.set_settings(chosen) }

  rng.shuffle(edit names)
  for name in names { contest.add_candidate(name) }
  contest.remove_candidate(0)
  contest.add_candidate(names[0])
  for _ in 0..12 {
    rng.shuffle(edit names)
    var paper = names[..1 + rng.below(5)].list()
    copies = 1 + rng.below(3)
    if settings is not none { add_slips(edit paper, edit rng) }
    _ = add_lines(edit contest, "{copies}: {paper.join(" > ")}\n1:")
    for _ in 0..copies { hand.add(paper) }
    hand.add([])
  }

  (open_saved(contest), hand)
}

fn add_slips(edit paper: List<Text>, edit rng: random.Rng) {
  for _ in 0..2 {
    at = rng.below(paper.size + 1)
    match rng.below(4) {
      0 => paper.insert(at, "overvote")
      1 => paper.insert(at, copy paper[0])
      2 => paper.insert(at, "skipped")
      else => for _ in 0..2 { paper.insert(at, "skipped") }
    }
  }
}

// The page has to pause at each tie that the count by hand comes to, and at no other.
fn count_to_the_end(tab: BrowserTab, edit hand: HandCount, edit rng: random.Rng) {
  var log = List<Text>()
  while hand.winner() is none {
    last = hand.last_placed(hand.out.size)
    loser = last[rng.below(last.size)]
    if last.size > 1 {
      expect headline(tab) == "The count is paused on a tie"
      expect tab.texts(css("fieldset label")).sorted() == last
      expect tab.texts(css(".pile-label:has([aria-label=Tied]) .name")).sorted() == last
      decide(tab, loser, reason: "Toss in round {hand.out.size + 1}")
      expect tab.texts(css(".toast")).any(it => it.contains("Recorded: {loser} is eliminated."))
      log.push("Round {hand.out.size + 1}: {loser} eliminated.")
    }

    hand.out.push(loser)
  }

  expect tab.texts(css(".log b")) == log and tab.count(css(".log .badge")) == 0
  expect headline(tab).words().list().first() == hand.winner()
}

fn expect_piles(tab: BrowserTab, hand: HandCount, round: Int) {
  (valid, exhausted) = (hand.papers.size, hand.pile(ran_out, round).size)
  var labels = hand.standing(round).map(name => "{hand.pile(name, round).size} {name}")
  if exhausted > 0 { labels.push("{exhausted} {ran_out}") }
  expect piles_in(tab, round + 1).sorted() == labels.sorted()
  expect tab.texts(css(".ledger dd")) == ["{valid - exhausted}", "+ {exhausted}", "= {valid}"]
}

fn expect_table(tab: BrowserTab, hand: HandCount) {
  rounds = hand.out.size + 1
  rows = tab.texts(css(".figures tbody :is(td, th)"))
    .chunks(rounds + 1)
    .list()
    .map(cells => cells.list())
  for name in hand.names + [ran_out] {
    expect rows.has(
      [name] + List.filled_by(rounds, round => {
        if hand.out[..round].has(name) { return "out" }
        gain = if round == 0 { 0 } else { hand.moved(round - 1, name).size }
        "{if gain == 0 { "" } else { "+{gain} " }}{hand.pile(name, round).size}"
      })
    )
  }

  for (label, finish) in [
    ("by overvote", "Stopped at an overvote"),
    ("by skipped ranks", "Stopped at skipped ranks"),
    ("with no choice left", "Ran out of choices"),
  ] {
    sizes = List.filled_by(
      rounds,
      round => hand.papers.count(paper => hand.finish(paper, round) == finish),
    )
    shown = rows
      .first_where(row => row[0] == label)
      .map(
        row => row[1..].map(
          cell => cell.words().list().last()?.to_int() else panic("it's a number")
        )
      )
    expect shown == if sizes.sum() == 0 { none } else { sizes }
  }

  spoiled = if hand.spoiled == 0 { "" } else { " and {hand.spoiled} spoiled" }
  expect tab.texts(css("#totals"))
    == ["{hand.papers.size} valid ballots, and {hand.blank} blank{spoiled} set aside"]
  expect tab.texts(css(".figures .total")) == List.filled(rounds, "{hand.papers.size}")
}

fn expect_transfers(tab: BrowserTab, hand: HandCount, round: Int) {
  expect tab.texts(css(".panel h2")) == ["{hand.out[round]} is eliminated"]
  expect tab.texts(css(".panel blockquote")).join("")
    == if hand.last_placed(round).size > 1 { "Toss in round {round + 1}" } else { "" }

  receivers = tab.texts(css(".bundle .name"))
  expect receivers.sorted()
    == (hand.names + [ran_out]).filter(name => not hand.moved(round, name).is_empty()).sorted()
  expect tab.texts(css(".bundle b")) == receivers.map(name => "{hand.moved(round, name).size}")
  for at, receiver in receivers {
    skips = hand.moved(round, receiver)
      .map(paper => hand.passed_over(paper, round))
      .filter(names => not names.is_empty())
    note = tab.texts(css(".bundles li:nth-child({at + 1}) small")).join("")
    expect if skips.is_empty() { note == "" } else { note.starts_with("{skips.size} skipped ") }
    for name in hand.names {
      expect note.contains(name) == skips.any(names => names.has(name))
    }
  }
}

// Follows the first bundle that's listed for a round.
fn expect_finishes(tab: BrowserTab, hand: HandCount, round: Int) {
  receiver = tab.texts(css(".bundle .name")).first() else return
  tab.click(css(".bundles li:first-child button"))
  ends = hand.moved(round, receiver).map(paper => hand.finish(paper, hand.out.size))
  shown = tab.texts(css(".finishes span:not(.dot)"))
  expect Set.of(shown) == Set.of(ends)
  expect tab.texts(css(".finishes b")) == shown.map(name => "{ends.count(end => end == name)}")
  tab.click("Stop following")
}

fn expect_agreement(seed: Int, settings: Settings?) {
  var rng = random.new(seed)
  var (tab, hand) = open_random_contest(edit rng, settings)
  count_to_the_end(tab, edit hand, edit rng)
  expect_table(tab, hand)
  expect_piles(tab, hand, hand.out.size)
  for round in 0..hand.out.size {
    tab.click("Round {round + 1}")
    expect_piles(tab, hand, round)
    expect_transfers(tab, hand, round)
    expect_finishes(tab, hand, round)
  }
}

test "the page agrees with a count done paper by paper, through every tie" {
  set_time_limit(2m)
  expect_agreement(each(0..12), none)
}

test "it also agrees when ballots have overvotes, skips and repeats, under each setting" {
  set_time_limit(2m)
  seed = each(0..8)
  expect_agreement(100 + seed, every_setting[seed % 4])
}
