import ./ballots { max_candidates }
import ./samples { FewBallots, FewId, coin_toss, comeback_count, plain, stacks_from }

test "a candidate who starts second can win" {
  count = comeback_count()
  expect count.valid_ballots() == 100
  expect count.rounds.map(round => round.tally.votes[..4].list())
    == [[40, 35, 17, 8], [40, 40, 20, 0], [43, 52, 0, 0]]
  expect count.rounds.map(round => round.tally.exhausted) == [0, 0, 5]
  expect count.winner() == 1 and count.elimination_of(2) == 1
  expect List.filled_by(4, id => count.gain_of(id)) == [3, 17, 3, 0]
}

test "blank ballots alone make no count" { expect Count.of([0, 1], [plain([], 7)], []) is none }

test "a count waits at a tie, and goes on as the decision says" (loser: Bool) {
  stacks = [plain([0], 5), plain([1, 2], 3), plain([2, 1], 3)]

  paused = Count.of([0, 1, 2], stacks, []) else panic("there are ballots")
  expect paused.rounds.size == 1 and paused.winner() is none

  tie = paused.open_tie() else panic("1 and 2 are tied")
  eliminated: Id = if loser { 1 } else { 2 }
  expect Count.of([0, 1, 2], stacks, [coin_toss(tie, eliminated)])?.winner() == 3 - eliminated
}

// Counts as people would at a table: every paper is separate, and a loser is struck off each one.
fn count_by_hand(stacks: [Stack]) -> List<List<Int>> {
  var papers = stacks.flat_map(stack => List.filled(stack.ballots, stack.ranking))
  var left: List<Int> = [0, 1, 2, 3, 4], rounds = List<List<Int>>()
  loop {
    papers.retain(paper => not paper.is_empty())
    votes = List.filled_by(max_candidates, id => papers.count(paper => paper[0] == id))
    rounds.push(votes)
    lowest = left.filter(id => left.all(other => votes[id] <= votes[other]))
    if votes.any(n => n > papers.size - n) or lowest.size > 1 { return rounds }
    left.retain(id => id != lowest[0])
    for edit paper in papers { paper.retain(id => id != lowest[0]) }
  }
}

test "the count matches one done by hand" (marked: List<(List<FewId>, FewBallots)>) {
  stacks = stacks_from(marked)
  count = Count.of([0, 1, 2, 3, 4], stacks, []) else return
  expect count.rounds.map(round => round.tally.votes) == count_by_hand(stacks)
}

test "the order of the lists changes nothing" (marked: List<(List<FewId>, FewBallots)>) {
  stacks = stacks_from(marked)
  count = Count.of([0, 1, 2, 3, 4], stacks, []) else return
  shuffled = Count.of([3, 4, 1, 0, 2], stacks.reversed(), []) else panic("there are ballots")
  expect count.rounds.map(round => round.outcome) == shuffled.rounds.map(round => round.outcome)
}
