import ./ballots { Reason, pile_for, total }
import ./marks { ranked }
import ./samples {
  FewBallots, FewId, coin_toss, contest_of, every_marking, every_setting, hand_count_for, marked,
  waiting_in,
}

fn three_way() -> Contest {
  contest_of(["Ann", "Bo", "Cy"], lines: "5: Ann\n3: Bo > Cy\n3: Cy")
}

fn against(id: Id, contest: Contest) -> Decision { coin_toss(waiting_in(contest), id) }

test "names are trimmed, and have to differ" {
  var contest = three_way()
  expect contest.add_candidate(" ANN ") fails :name_taken
  expect contest.add_candidate("\u{a0}") fails :no_name
  expect contest.add_candidate("A > B") fails :reserved_mark
  expect contest.add_candidate("x".repeat(41)) fails :long_name
  expect contest.rename(1, "cy") fails :name_taken
  contest.rename(0, " ANN ")
  expect contest.name_of(0) == "ANN"
}

test "a name has to show something, and look different from the others" {
  var contest = Contest("Test")
  contest.add_candidate("Ann Lee")
  for alike in ["Ann  Lee", "Ann\u{a0}Lee", "Ann Lee\u{200b}"] {
    expect contest.add_candidate(alike) fails :name_taken
  }

  expect contest.add_candidate("\u{ad}") fails :no_name
  expect contest.add_candidate("é".repeat(40)) succeeds
}

test "a name can't be one that the page gives to the exhausted pile" {
  var contest = three_way()
  expect contest.add_candidate("EXHAUSTED\u{200b}") fails :reserved_name
  expect contest.rename(0, "ran out  of choices") fails :reserved_name
  expect contest.add_candidate("Exhausted Parents") succeeds
}

test "a title is trimmed, and has from 1 to 80 characters" {
  var contest = three_way()
  expect contest.set_title(" \u{200b}") fails :no_title
  expect contest.set_title("é".repeat(81)) fails :long_title
  contest.set_title(" {"é".repeat(80)} ")
  expect contest.title == "é".repeat(80)
}

test "a decision takes a reason, of up to 200 characters" {
  var contest = three_way()
  decision = against(1, contest)
  for reason in ["", " ", "\u{200b}"] {
    expect contest.record(Decision { ..decision, reason }) fails :no_reason
  }

  expect contest.record(Decision { ..decision, reason: "é".repeat(201) }) fails :long_reason
  expect contest.record(Decision { ..decision, reason: "é".repeat(200) }) succeeds
}

test "an eleventh candidate is refused" {
  var contest = Contest("Test")
  for n in 0..10 { contest.add_candidate("Number {n}") }
  expect contest.add_candidate("One more") fails :field_full
}

test "ballots that are marked alike share a stack" {
  var contest = three_way()
  contest.add_ballots(ranked([1, 2]), 4)
  expect contest.stacks().map(stack => Int(stack.ballots)) == [5, 7, 3]
  expect contest.add_ballots(ranked([1, 2]), 10_000_000) fails :stack_too_large
  expect contest.add_ballots(marked("11-o11-o11"), 1) succeeds
  expect contest.add_ballots(marked("11-o11-o112"), 1) fails :too_many_ranks
  expect contest.add_ballots(ranked([7]), 1) fails :no_such_person
}

test "the settings say which ballots are valid and which are spoiled, and change no marks" {
  var contest = three_way()
  for (marks, ballots) in [("", 1), ("--", 2), ("o", 10), ("o1", 20), ("--1", 40), ("-o-1", 80)] {
    contest.add_ballots(marked(marks), ballots)
  }

  before = copy contest
  for at, (valid, spoiled) in [(51, 110), (151, 10), (11, 150), (111, 50)] {
    contest.set_settings(every_setting[at])
    expect contest.count()?.valid_ballots() == valid and contest.spoiled_ballots() == spoiled
    expect contest.blank_ballots() == 3 and contest.ballots == before.ballots
  }

  contest.set_settings(Settings {})
  expect contest.count() == before.count()
}

table as_told_by_hand(reason: Reason) -> Str {
  :overvote       => "Stopped at an overvote"
  :skipped_ranks  => "Stopped at skipped ranks"
  :no_choice_left => "Ran out of choices"
}

test "every way of marking five ranks is read as it would be by hand" {
  settings = every_setting[each(0..4)]
  var contest = contest_of(["0", "1"]), hand = hand_count_for(["0", "1"], settings)
  hand.out = ["0", "1"]
  contest.set_settings(settings)
  for marks in every_marking(5) { contest.add_ballots(marks, 1) }
  for stack in contest.stacks() {
    paper = stack.marks.map(mark => match mark {
      :candidate(id) => "{id}"
      :overvote => "overvote"
      else => "skipped"
    })

    hand.add(paper)
    for round, standing in [List<Id>() + [0, 1], [1], []] {
      expect hand.finish(paper, round) == match pile_for(stack.ranking, standing) {
        :candidate(id) => "{id}"
        :exhausted => Text(as_told_by_hand(stack.reason()))
      }
    }
  }

  expect contest.count()?.valid_ballots() == hand.papers.size
  expect (contest.blank_ballots(), contest.spoiled_ballots()) == (hand.blank, hand.spoiled)
}

test "a removed candidate is struck from the ballots and the decisions" {
  var contest = three_way()
  contest.record(against(1, contest))
  contest.remove_candidate(2)
  expect contest.stacks().map(stack => stack.ranking) == [[0], [1], []]
  expect contest.blank_ballots() == 3 and contest.decisions.is_empty()
}

test "removing a candidate loses no ballot" (entered: List<(List<FewId>, FewBallots)>, id: FewId) {
  var contest = Contest("Test")
  for n in 0..5 { contest.add_candidate("Number {n}") }
  for (ranking, ballots) in entered {
    contest.add_ballots(ranked(Set.of(ranking).map(it => Id(it))), ballots)
  }

  contest.remove_candidate(id)
  expect total(contest.stacks()) == entered.sum(it => Int(it.1))
}

test "a tie is decided once, until that decision is withdrawn" {
  var contest = three_way()
  (first, second) = (against(1, contest), against(2, contest))
  contest.record(first)
  expect contest.record(second) fails :tie_not_open
  expect contest.count()?.winner() == 2
  contest.withdraw_decision(first.tie)
  contest.record(second)
  expect contest.count()?.winner() == 0
}

test "a decision that has lapsed outlasts another in its round, and applies again with its tie" {
  var contest = three_way()
  lapsed = against(1, contest)
  contest.record(lapsed)
  contest.set_ballots(ranked([1, 2]), 4)
  contest.set_ballots(ranked([2]), 4)
  current = against(2, contest)
  contest.record(current)
  contest.withdraw_decision(current.tie)
  expect contest.decisions == [lapsed] and contest.count()?.open_tie() == current.tie
  contest.set_ballots(ranked([1, 2]), 3)
  contest.set_ballots(ranked([2]), 3)
  expect contest.count()?.winner() == 2
}

test "a saved contest that breaks the rules isn't read" {
  var contest = three_way()
  contest.record(against(1, contest))
  saved = json.encode(contest)
  expect json.try_decode<Contest>(saved) == contest

  decision = json.encode(contest.decisions[0])
  for (good, bad) in [
    ("[[1,2],3]", "[[1,7],3]"),
    ("[[1,2],3]", "[[1,-4],3]"),
    ("[[1,2],3]", "[[1,2,1,2,1,2,1,2,1,2,1],3]"),
    (`"stop"`, `"guess"`),
    ("[[1,2],3]", "[[1,2],0]"),
    ("[[1,2],3]", "[[0],3]"),
    (`"eliminated":1`, `"eliminated":0`),
    (decision[..], "{decision},{decision}"),
  ] {
    expect saved.contains(good) and json.try_decode<Contest>(saved.replace(good, bad)) is none
  }
}
