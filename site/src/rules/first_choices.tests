import ./ballot_text { add_lines }
import ./samples { coin_toss, contest_of, random_contest, waiting_in }

fn press(edit contest: Contest) -> Int {
  tie = waiting_in(contest)
  settle_ties(edit contest, tie, Clock.now())
}

fn log_of(contest: Contest) -> List<Text> {
  contest.decisions.map(it => "{it.tie.round + 1} {contest.name_of(it.eliminated)}. {it.reason}")
}

test "a tie in round 1 is never settled, even one on no votes" {
  var contest =
    contest_of(["Ann", "Bo", "Cy", "Di"], lines: each("3: Ann\n3: Bo\nCy\nDi", "Ann\nBo"))
  expect press(edit contest) == 0 and contest.decisions.is_empty()
}

test "a press stops where the fewest first choices are shared, however the names are listed" {
  names = each(["Ann", "Bo", "Cy", "Di"], ["Di", "Cy", "Bo", "Ann"])
  var contest = contest_of(names + ["Ed"], lines: "8: Ann\n8: Bo\n5: Cy\n3: Di\n2: Ed > Di")
  expect press(edit contest) == 1
  expect log_of(contest) == ["2 Di. Fewest first choices: 3, against 5"]
  expect waiting_in(contest).round == 3 and press(edit contest) == 0
}

test "of three who are tied, only the two with the fewest have to differ" {
  names = ["Ann", "Bo", "Cy", "Di", "Ed"]
  var contest = contest_of(names, lines: "9: Ann\n5: Bo\n4: Cy\n4: Di\nEd > Cy\nEd > Di")
  expect waiting_in(contest).candidates == [1, 2, 3] and press(edit contest) == 0

  contest = contest_of(names, lines: "9: Ann\n5: Bo\n4: Cy\n5: Di\nEd > Cy")
  expect press(edit contest) == 1
  expect log_of(contest) == ["2 Cy. Fewest first choices: 4, against 5 and 5"]
}

test "nine who are tied on millions are settled in one press" {
  var contest = contest_of(["A", "B", "C", "D", "E", "F", "G", "H", "I", "Z"], lines: "10000000: A")
  for at, name in ["B", "C", "D", "E", "F", "G", "H", "I"] {
    _ = add_lines(edit contest, "{9_999_999 - at}: {name}\n{at + 1}: Z > {name}")
  }

  expect press(edit contest) == 8 and contest.count()?.winner() == 0
  expect log_of(contest)[0]
    == "2 I. Fewest first choices: 9,999,992, against 9,999,993, 9,999,994, "
      + "9,999,995, 9,999,996, 9,999,997, 9,999,998, 9,999,999 and 10,000,000"
}

test "a press is refused unless its tie is the one that's waiting" {
  var contest =
    contest_of(["Ann", "Bo", "Cy", "Di"], lines: "8: Ann\n5: Bo\n3: Cy > Bo\n2: Di > Cy")
  tie = waiting_in(contest)
  contest.record(coin_toss(tie, 2))
  expect settle_ties(edit contest, tie, Clock.now()) fails :tie_not_open
  expect log_of(contest) == ["2 Cy. Coin toss"] and waiting_in(contest).round == 2

  contest = Contest("Empty")
  expect settle_ties(edit contest, tie, Clock.now()) fails :tie_not_open
}

test "presses agree with a count by hand, with a coin tossed wherever they stop" {
  var (contest, hand) = random_contest(each(0..200))
  var log = List<Text>()
  while hand.winner() is none {
    last = hand.last_placed(hand.out.size)
    if last.size == 1 {
      hand.out.push(last[0])
      continue
    }

    (loser, reason) = hand.look_back(last) else (last[0], "Coin toss")
    hand.out.push(loser)
    log.push("{hand.out.size} {loser}. {reason}")
  }

  while contest.count()?.winner() is none {
    _ = press(edit contest)
    tie = contest.count()?.open_tie() else break
    contest.record(coin_toss(tie, tie.candidates[0]))
  }

  expect log_of(contest) == log
  expect contest.count()?.winner().map(id => contest.name_of(id)) == hand.winner()
}
