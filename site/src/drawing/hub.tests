import ../rules/bundles { Route }

fn bundles_of(sizes: [Int]) -> List<Bundle> {
  sizes.map(ballots => Bundle { route: Route { round: 0, to: :exhausted }, from: none, ballots })
}

test "both sides share one scale, and fill the pile" {
  hub = Hub.of(bundles_of([100, 10]), bundles_of([55, 54, 1]))
  top = hub.pile.from_y
  expect hub.arriving.map(it => (it.ribbon.to_y - top, it.ribbon.thickness))
    == [(0.0, 200.0), (200.0, 20.0)]
  expect hub.leaving.map(it => (it.ribbon.from_y - top, it.ribbon.thickness))
    == [(0.0, 110.0), (110.0, 108.0), (218.0, 2.0)]
  expect hub.leaving.all(it => it.ribbon.left == hub.pile.right and it.ribbon.right == it.cap.left)
}

test "thin bundles leave room for their labels" {
  hub = Hub.of(bundles_of([1000, 1, 1, 1, 1, 1, 1, 1, 1, 1]), [])
  middles = hub.arriving.map(spoke => spoke.cap.middle_y())
  for i in 1..middles.size { expect middles[i] - middles[i - 1] >= least_slot }
  expect middles[9] < hub.height
}
