import ./outcome { Decision }
import ./samples { FewBallots, FewId, coin_toss, comeback_count, plain, stacks_from }

test "the winner's total is their first choices and the bundles that came after" {
  count = comeback_count()
  expect arrivals(count, count.stacks, :candidate(1), 2).map(it => (it.from, it.ballots))
    == [(none, 35), (some(3), 5), (some(2), 12)]
}

test "a loser's pile is split by next choice" {
  count = comeback_count()
  expect departures(count, count.stacks, 2).map(it => (it.route.to, it.ballots))
    == [(:candidate(1), 12), (:candidate(0), 3), (:exhausted, 5)]
  expect departures(count, count.stacks, 0).is_empty()
}

test "a followed bundle goes on by itself, without the pile that it joined" {
  count = comeback_count()
  followed = follow(count, count.stacks, Route { round: 1, to: :candidate(2) })
  expect followed == [plain([3, 2, 0], 3)]
  expect departures(count, followed, 2).map(it => (it.route.to, it.ballots)) == [(:candidate(0), 3)]
}

test "a choice who went out earlier is skipped" {
  count = comeback_count()
  stack = plain([2, 3, 1, 0], 1)
  expect bundle_on(count, [stack], Route { round: 2, to: :candidate(1) }).skipped_by(stack) == [3]
}

// Settles each tie as it comes, so that generated counts run to their end.
fn count_through_ties(stacks: [Stack]) -> Count? {
  var decisions = List<Decision>()
  loop {
    count = try Count.of([0, 1, 2, 3, 4], stacks, decisions)
    tie = count.open_tie() else return count
    decisions.push(coin_toss(tie, tie.candidates[0]))
  }
}

test "all that a loser held leaves in bundles" (marked: List<(List<FewId>, FewBallots)>) {
  count = count_through_ties(stacks_from(marked)) else return
  for round in count.rounds {
    loser = round.outcome.eliminated() else continue
    expect departures(count, count.stacks, loser).sum(it => it.ballots) == round.tally.votes[loser]
  }
}
