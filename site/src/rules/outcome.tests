import ./samples { coin_toss }
import ./tally { Reasons }

fn tally_of(standing: [Id], votes: [Int], exhausted: Int = 0) -> Tally {
  Tally {
    standing,
    votes: List.filled_by(max_candidates, id => votes.get(id) else 0),
    exhausted,
    reasons: Reasons { no_choice_left: exhausted },
  }
}

test "winning takes more than half of the ballots in play" {
  expect Outcome.of(0, tally_of([0, 1, 2], [30, 50, 20]), []) == :came_last(2)
  expect Outcome.of(0, tally_of([0, 1, 2], [30, 51, 20], exhausted: 40), []) == :won(1)
}

test "a tie for last pauses, however the candidates are listed" {
  tie = Tie { round: 0, candidates: [0, 2], votes: 3 }
  expect Outcome.of(0, tally_of([0, 1, 2], [3, 5, 3]), []) == :paused(tie)
  expect Outcome.of(0, tally_of([2, 1, 0], [3, 5, 3]), []) == :paused(tie)
}

test "a tie on no votes pauses, and so does a dead heat between the last two" {
  expect Outcome.of(0, tally_of([0, 1, 2, 3], [4, 4, 0, 0]), []) is :paused(_)
  expect Outcome.of(2, tally_of([0, 1], [4, 4]), []) is :paused(_)
}

test "a tie for last doesn't hold up a majority" {
  expect Outcome.of(0, tally_of([0, 1, 2], [1, 9, 1]), []) == :won(1)
}

test "a decision settles its own tie and no other" {
  decision = coin_toss(Tie { round: 0, candidates: [0, 2], votes: 3 }, 2)
  expect Outcome.of(0, tally_of([0, 1, 2], [3, 5, 3]), [decision]) == :decided(decision)
  expect Outcome.of(1, tally_of([0, 1, 2], [3, 5, 3]), [decision]) is :paused(_)
  expect Outcome.of(0, tally_of([0, 1, 2], [4, 5, 4]), [decision]) is :paused(_)
  expect Outcome.of(0, tally_of([0, 1, 2], [3, 3, 3]), [decision]) is :paused(_)
}

test "lots fall about equally on everyone who is tied" {
  tie = Tie { round: 0, candidates: [1, 4, 6, 9], votes: 3 }
  drawn = List.filled_by(4000, _ => tie.draw_lots())
  for id in tie.candidates { expect 850 < drawn.count(it => it == id) < 1150 }
}
