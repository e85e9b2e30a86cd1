import ../rules/ballot_text
import ../rules/marks { Settings, ranked }
import ../rules/samples { coin_toss, contest_of, waiting_in }

fn told(lines: Str, settings: Settings = Settings {}) -> (Text, Text) {
  names = ["Ann", "Bo", "Cy", "Di", "Ed", "Flo"].filter(name => lines.contains(name))
  var contest = contest_of(names, lines: lines)
  contest.set_settings(settings)
  count = contest.count() else panic("there are ballots")
  (headline(contest, count), explanation(contest, count))
}

test "an outright win" {
  expect told("3: Ann\n1: Bo")
    == ("Ann won on first choices alone", "Ann won with 3 of the 4 valid ballots (75.0%).")
}

test "a leader who wins because other ballots ran out" {
  (title, text) = told("4: Ann\n3: Bo\n2: Cy")
  expect title == "Ann started first and won"
  expect text
    == "Ann began with 4 first choices, ahead but short of a majority. "
      + "Over 1 elimination, transfers added 0 votes. Ann led in every round, and won "
      + "with 4 of the 7 ballots still in play (57.1%, or 44.4% of all valid ballots)."
}

test "a narrow majority is just over 50%, but half of the valid ballots isn't" {
  for (lines, finish) in [
    (
      "4000: Ann\n3999: Bo\n1001: Cy > Bo\n999: Cy > Ann",
      "5,000 of the 9,999 valid ballots (just over 50%).",
    ),
    ("5000: Ann\n4999: Bo", "(just over 50%)."),
    ("5006: Ann\n4994: Bo", "(50.1%)."),
    ("5000: Ann\n4999: Bo\n2000: Cy", "(just over 50%, or 41.7% of all valid ballots)."),
    ("5000: Ann\n4999: Bo\n1: Cy", "(just over 50%, or 50.0% of all valid ballots)."),
    (
      "4999: Ann\n3000: Bo\n1: Cy > Ann\n1999: Cy",
      "(62.5%, or just over 50% of all valid ballots).",
    ),
  ] {
    expect told(lines).1.ends_with(finish)
  }
}

test "a shared lead isn't called a lead" {
  (title, text) = told("4: Ann\n4: Bo\n1: Cy > Bo")
  expect title == "Bo started joint first and won"
  expect text.starts_with("Bo began with 4 first choices, level with Ann.")
  expect text.contains("Bo took the lead in round 2")
}

test "a winner who led at first and then fell behind" {
  expect told("10: Ann\n9: Bo\n6: Cy > Ann\n4: Di > Bo").1
    == "Ann began with 10 first choices, ahead but short of a majority. Over 2 eliminations, "
      + "transfers added 6 votes. Ann fell behind in round 2, and won the lead back in round 3. "
      + "Ann won with 16 of the 29 valid ballots (55.2%)."
}

test "each fall is told, and drawing level is neither a fall nor a lead" {
  expect told("20: Ann\n19: Bo\n9: Cy > Ann\n7: Di > Bo\n5: Ed > Ann\n3: Flo > Bo").1.contains(
    "Ann fell behind in round 2, and won the lead back in round 3. "
      + "Ann fell behind again in round 4, and won the lead back in round 5. Ann won with"
  )
  expect told("20: Ann\n19: Bo\n9: Cy > Ann\n7: Di > Ann\n5: Ed > Bo\n1: Flo > Bo").1
    .contains("votes. Ann fell behind in round 3, and won the lead back in round 4. Ann won with")
  expect told("20: Ann\n19: Bo\n9: Cy > Ann\n4: Di > Ann\n3: Ed > Bo\n2: Flo > Bo").1
    .contains("votes. Ann fell behind in round 2, and won the lead back in round 5. Ann won with")
}

test "an early leader who goes out" {
  (title, text) = told("10: Ann > Cy\n9: Bo\n8: Cy\n3: Di > Bo\n4: Di > Cy")
  expect title == "Cy started third and won"
  expect text.contains("added 14 votes, while Ann gained 0 and went out in round 2.")
}

test "a paused count names no winner" {
  expect told("2: Ann\n1: Bo\n1: Cy\n1: Di").1
    == "Bo, Cy and Di are tied for last in round 1, with 1 vote each. "
      + "No ballot moves until a decision is recorded."
}

test "it says how overvotes and skipped ranks were treated, if there are any, however it ended" {
  start = each("3: Ann\n1: Bo", "4: Ann\n3: Bo\n2: Cy", "2: Ann\n1: Bo\n1: Cy")
  other = Settings { overvotes: :pass_over, skips: :two_stop }
  (_, plain) = told(start)
  expect told(start, settings: other).1 == plain
  expect told("{start}\novervote").1 == "{plain} A ballot stopped if it came to an overvote."
  with_skips = start.replace("Ann", "skipped > Ann")
  expect told(with_skips).1 == "{plain} Skipped ranks were passed over."
  expect told("{with_skips}\novervote", settings: other).1
    == "{plain} Overvotes were passed over. A single skipped rank was passed over, but two in a row "
      + "before a later mark stopped a ballot."
}

fn toss_against_first(edit contest: Contest) {
  tie = waiting_in(contest)
  contest.record(coin_toss(tie, tie.candidates[0]))
}

// Ann has two votes, and wins once all but one of her rivals, who have one each, are decided
// against. There's one more round before those, and a decision that has lapsed, so neither the
// number of eliminations nor the size of the log is the number of ties.
fn told_after_ties(ties: Int) -> Text {
  var contest = contest_of(["Ann", "Nil"])
  for rival in 0..=ties { contest.add_candidate("Rival {rival}") }
  _ = ballot_text.add_lines(edit contest, "2: Ann\n2: Rival 0")
  toss_against_first(edit contest)
  for rival in 0..=ties { contest.set_ballots(ranked([2 + rival]), 1) }
  while contest.count()?.open_tie() is not none { toss_against_first(edit contest) }
  explanation(contest, contest.count() else panic("there are ballots"))
}

test "the explanation counts the ties that were settled on the way" {
  ties = each(1..=7)
  settled = if ties == 1 {
    "A recorded decision settled a tie"
  } else {
    "Recorded decisions settled {ties} ties"
  }

  expect told_after_ties(ties).contains(
    "Over {ties + 1} eliminations, transfers added 0 votes. {settled} on the way. Ann led"
  )
}
