import ../rules/samples { FewBallots, FewId, comeback_count, stacks_from }

fn is_near(a: F64, b: F64) -> Bool { (a - b).abs() < 0.001 }

test "a transfer runs from the loser's pile to the foot of the receiver's" {
  count = comeback_count()

  // At a pixel to a ballot, round 2 has piles of 40, 40 and 20, and then 1 takes the lead on 52.
  flow = Flow.of(count, count.stacks, 100.0, true)
  strand = flow.strands.first_where(it => it.bundle.route == Route { round: 2, to: :candidate(1) })
  transfer = strand?.pieces.last() else panic("12 ballots go that way")
  expect transfer.part == :transfer and transfer.shape.thickness == 12.0
  expect transfer.shape.from_y == 3.0 * label_height + 80.0
  expect transfer.shape.to_y == label_height + 40.0
}

test "each column and gap carries every ballot once" (marked: List<(List<FewId>, FewBallots)>) {
  count = Count.of([0, 1, 2, 3, 4], stacks_from(marked), []) else return
  flow = Flow.of(count, count.stacks, 300.0, true)
  pieces = flow.strands.flat_map(strand => strand.pieces)
  for round in 0..count.rounds.size {
    stripes = pieces.filter(it => it.round == round and it.part == :stripe).map(it => it.shape)
    ribbons = pieces.filter(it => it.round == round and it.part != :stripe).map(it => it.shape)
    expect_no_overlap(stripes.map(it => (it.to_y, it.thickness)), flow.height)
    if round > 0 {
      expect_no_overlap(ribbons.map(it => (it.from_y, it.thickness)), flow.height)
    }
  }
}

fn expect_no_overlap(bands: [(F64, F64)], height: F64) {
  var in_order = bands.list(), foot = 0.0, covered = 0.0
  in_order.sort_with((a, b) => a.0 < b.0)
  for (top, thickness) in in_order {
    expect top > foot - 0.001
    foot = top + thickness
    covered += thickness
  }

  expect is_near(covered, 300.0) and foot < height + 0.001
}
