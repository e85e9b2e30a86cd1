import ./marks { Settings }
import ./samples { marked, plain }

test "every ballot lands in exactly one pile" {
  stacks = [plain([0, 1], 5), plain([2, 3, 1], 3), plain([3, 2], 2), plain([1], 4)]

  tally = Tally.of(stacks, [0, 1])
  expect tally.votes[..4] == [5, 7, 0, 0] and tally.exhausted == 2
  expect tally.in_play() == 12 and tally.majority() == 7
}

test "an exhausted ballot has one reason, the first that it meets" {
  stacks = [("2o--0", 1), ("2--o0", 2), ("2--", 4), ("2-3", 8), ("0o", 16), ("2o", 32)].map(
    ((marks, ballots)) => Stack.of(marked(marks), ballots, Settings { skips: :two_stop })
  )
  expect Tally.of(stacks, [0, 1]).reasons
    == Reasons { overvote: 33, skipped_ranks: 2, no_choice_left: 12 }
}
