import ./samples { comeback_count }

test "a trail narrows at each bundle, and is dropped if it leads nowhere" {
  count = comeback_count()
  first_choices = Route { round: 0, to: :candidate(3) }
  trail = Trail.of(count, [first_choices, Route { round: 2, to: :candidate(0) }])
  expect trail?.bundles.map(bundle => bundle.ballots) == [8, 3]
  expect Trail.of(count, [first_choices, Route { round: 2, to: :exhausted }]) is none
  expect Trail.of(count, [Route { round: 3, to: :exhausted }]) is none
}
