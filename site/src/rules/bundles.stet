// A bundle is the ballots that reach one pile together: as first choices, or from one eliminated
// candidate. Most functions here take `stacks`, which is all of the count's ballots or only those
// being followed. Either way, they move as they did in the full count.
import ./ballots { Id, Pile, Stack, ballots_in, ballots_of, pile_for, total }
import ./count { Count }

// Names a bundle by the pile that it joins, and the first round in which it's counted there.
pub data Route { round: Size, to: Pile }

// `from` is none for first choices.
pub data Bundle { route: Route, from: Id?, ballots: Int }

pub fn pile_in(count: Count, round: Size, stack: Stack) -> Pile {
  pile_for(stack.ranking, count.rounds[round].tally.standing)
}

// A ballot is in a bundle if it's in that pile in that round, and never was before.
pub spec fn Route.is_taken_by(self, count: Count, stack: Stack) -> Bool {
  @round < count.rounds.size
    and pile_for(stack.ranking, count.rounds[@round].tally.standing) == @to
    and every earlier in 0..@round {
      pile_for(stack.ranking, count.rounds[earlier].tally.standing) != @to
    }
}

pub fn Route.carries(self, count: Count, stack: Stack) -> Bool {
  require @round < count.rounds.size
  claim result == @is_taken_by(count, stack)

  // Ballots only ever leave the candidate who has just been eliminated.
  claim if result and @round > 0 {
    count.rounds[@round - 1].outcome.eliminated() is some(loser)
      and pile_in(count, @round - 1, stack) == :candidate(loser)
  }

  // They never go to anyone who is out, whether in that round or in any before it.
  claim if result and @to is :candidate(receiver) {
    every earlier in 0..@round { count.rounds[earlier].outcome.eliminated() != receiver }
  }

  proof stays_put(count, @round, stack, @to)
  if @to is :candidate(receiver) {
    proof never_comes_back(count, @round, receiver)
  }

  pile_in(count, @round, stack) == @to and (@round == 0 or pile_in(count, @round - 1, stack) != @to)
}

proof fn never_comes_back(count: Count, round: Size, id: Id) {
  require round < count.rounds.size
  claim if count.rounds[round].tally.standing.has(id) {
    every earlier in 0..round { count.rounds[earlier].outcome.eliminated() != id }
  }

  if round > 0 { never_comes_back(count, round - 1, id) }
}

// A ballot stays in a pile for as long as that pile is open.
proof fn stays_put(count: Count, round: Size, stack: Stack, pile: Pile) {
  require round < count.rounds.size
  claim if is_open(pile, count.rounds[round].tally.standing) {
    every earlier in 0..round {
      if pile_in(count, earlier, stack) == pile {
        pile_in(count, round - 1, stack) == pile and pile_in(count, round, stack) == pile
      }
    }
  }

  if round > 0 { stays_put(count, round - 1, stack, pile) }
}

// Whether a bundle names the candidate that its ballots really left, and has all of those ballots.
pub spec fn Bundle.is_true_of(self, count: Count, stacks: [Stack]) -> Bool {
  @route.round < count.rounds.size
    and @from
      == (if @route.round == 0 {
        none
      } else {
        count.rounds[@route.round - 1].outcome.eliminated()
      })
    and @ballots == ballots_of(stacks.filter(stack => @route.is_taken_by(count, stack)))
}

// Keeps just the ballots that are in one bundle.
pub fn follow(count: Count, stacks: [Stack], route: Route) -> List<Stack> {
  require route.round < count.rounds.size
  claim identical(result[..], stacks.filter(stack => route.is_taken_by(count, stack)))

  stacks.filter(stack => route.carries(count, stack))
}

pub fn bundle_on(count: Count, stacks: [Stack], route: Route) -> Bundle {
  require route.round < count.rounds.size

  claim result.route == route and result.is_true_of(count, stacks)

  // A bundle is exactly what its pile gained in that round.
  claim if is_open(route.to, count.rounds[route.round].tally.standing) {
    result.ballots
      == held_by(count, stacks, route.to, route.round)
        - held_by(count, stacks, route.to, route.round - 1)
  }

  proof pile_only_grows(count, stacks, route)
  from = if route.round == 0 { none } else { count.rounds[route.round - 1].outcome.eliminated() }
  Bundle { route, from, ballots: total(follow(count, stacks, route)) }
}

spec fn is_open(pile: Pile, standing: [Id]) -> Bool {
  match pile {
    :candidate(id) => standing.has(id)
    :exhausted => true
  }
}

spec fn held_by(count: Count, stacks: [Stack], pile: Pile, round: Int) -> Int {
  if round < 0 { 0 } else { ballots_in(pile, stacks, count.rounds[round].tally.standing) }
}

proof fn pile_only_grows(count: Count, stacks: [Stack], route: Route) {
  require route.round < count.rounds.size
  claim if is_open(route.to, count.rounds[route.round].tally.standing) {
    ballots_of(stacks.filter(stack => route.carries(count, stack)))
      == held_by(count, stacks, route.to, route.round)
        - held_by(count, stacks, route.to, route.round - 1)
  }

  if stacks.size > 0 { pile_only_grows(count, stacks[..stacks.size - 1], route) }
}

// The bundles that have joined a pile by the round `through`, in the order that they came.
pub fn arrivals(count: Count, stacks: [Stack], pile: Pile, through: Size) -> List<Bundle> {
  require through < count.rounds.size

  // They add up to exactly what's in the pile, so they explain all of a winner's total.
  spec standing = count.rounds[through].tally.standing
  claim if is_open(pile, standing) {
    result.sum(bundle => bundle.ballots) == ballots_in(pile, stacks, standing)
  }

  // Each is credited to the right sender, and none is listed twice.
  claim every bundle in result {
    bundle.route.to == pile and bundle.route.round <= through and bundle.is_true_of(count, stacks)
  }

  claim every i in 1..result.size { result[i - 1].route.round < result[i].route.round }

  var found = List<Bundle>()
  for round in 0..through + 1 {
    invariant if round == 0 or is_open(pile, count.rounds[round - 1].tally.standing) {
      found.sum(bundle => bundle.ballots) == held_by(count, stacks, pile, round - 1)
    }

    bundle = bundle_on(count, stacks, Route { round, to: pile })
    if bundle.ballots != 0 { found.push(bundle) }
  }

  found
}

// The bundles that a candidate's pile was split into, largest first, with any exhausted ones last.
pub fn departures(count: Count, stacks: [Stack], id: Id) -> List<Bundle> {
  round = (count.elimination_of(id) else return []) + 1
  count.rounds[round].tally.piles()
    .map(to => bundle_on(count, stacks, Route { round, to }))
    .filter(bundle => bundle.ballots > 0)
    .sorted_by(bundle => (bundle.route.to == :exhausted, -bundle.ballots))
}

// What one choice on a ballot came to. A choice is `skipped` if that candidate had already gone
// when the ballot reached them.
pub type Fate = held | skipped | final | unused

pub fn fates(count: Count, stack: Stack) -> List<Fate> {
  visited = List.filled_by(count.rounds.size, round => pile_in(count, round, stack))
  resting = visited[count.last_round()]
  reached = stack.ranking.find_where(id => resting == :candidate(id)) else stack.ranking.size
  List.filled_by(stack.ranking.size, rank => {
    if rank > reached { return Fate.unused }
    if rank == reached { return Fate.final }
    if visited.has(:candidate(stack.ranking[rank])) { Fate.held } else { Fate.skipped }
  })
}

// The choices that a ballot passed over on its way into a bundle that carries it.
pub fn Bundle.skipped_by(self, stack: Stack) -> List<Id> {
  sender = @from else return []
  start = (stack.ranking.find(sender) else return []) + 1
  end = stack.ranking.find_where(id => @route.to == :candidate(id)) else stack.ranking.size
  stack.ranking[start..end]
}
