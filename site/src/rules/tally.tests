import ./samples { plain }

test "every ballot lands in exactly one pile" {
  stacks = [plain([0, 1], 5), plain([2, 3, 1], 3), plain([3, 2], 2), plain([1], 4)]

  tally = Tally.of(stacks, [0, 1])
  expect tally.votes[..4] == [5, 7, 0, 0] and tally.exhausted == 2
  expect tally.in_play() == 12 and tally.majority() == 7
}
