// A bundle is the ballots that reach one pile together: as first choices, or from one eliminated
// candidate. Most functions here take `stacks`, which is all of the count's ballots or only those
// being followed. Either way, they move as they did in the full count.
import ./ballots { Id, Pile, Reason, Stack, ballots_in, ballots_of, pile_for, total }
import ./count { Count }

// Names a bundle by the pile that it joins, and the first round in which it's counted there.
pub data Route { round: Size, to: Pile }

// `from` is none for first choices. `reason` is for exhausted ballots that all have the same one.
pub data Bundle { route: Route, from: Id?, ballots: Int, reason: Reason? = none }

pub fn pile_in(count: Count, round: Size, stack: Stack) -> Pile {
  pile_for(stack.ranking, count.rounds[round].tally.standing)
}

// A ballot is in a bundle if it's in that pile in that round, and never was before.
pub spec fn Route.is_taken_by(self, count: Count, stack: Stack) -> Bool {
  @round < count.rounds.size
    and pile_for(stack.ranking, count.rounds[@round].tally.standing) == @to
    and every earlier in 0..@round {
      pile_for(stack.ranking, count.rounds[earlier].tally.standing) != @to
    }
}

pub fn Route.carries(self, count: Count, stack: Stack) -> Bool {
  require @round < count.rounds.size
  claim result == @is_taken_by(count, stack)

  // Ballots only ever leave the candidate who has just been eliminated.
  claim if result and @round > 0 {
    count.rounds[@round - 1].outcome.eliminated() is some(loser)
      and pile_in(count, @round - 1, stack) == :candidate(loser)
  }

  // They never go to anyone who is out, whether in that round or in any before it.
  claim if result and @to is :candidate(receiver) {
    every earlier in 0..@round { count.rounds[earlier].outcome.eliminated() != receiver }
  }

  proof stays_put(count, @round, stack, @to)
  if @to is :candidate(receiver) {
    proof never_comes_back(count, @round, receiver)
  }

  pile_in(count, @round, stack) == @to and (@round == 0 or pile_in(count, @round - 1, stack) != @to)
}

proof fn never_comes_back(count: Count, round: Size, id: Id) {
  require round < count.rounds.size
  claim if count.rounds[round].tally.standing.has(id) {
    every earlier in 0..round { count.rounds[earlier].outcome.eliminated() != id }
  }

  if round > 0 { never_comes_back(count, round - 1, id) }
}

// A ballot stays in a pile for as long as that pile is open.
proof fn stays_put(count: Count, round: Size, stack: Stack, pile: Pile) {
  require round < count.rounds.size
  claim if is_open(pile, count.rounds[round].tally.standing) {
    every earlier in 0..round {
      if pile_in(count, earlier, stack) == pile {
        pile_in(count, round - 1, stack) == pile and pile_in(count, round, stack) == pile
      }
    }
  }

  if round > 0 { stays_put(count, round - 1, stack, pile) }
}

spec fn size_of(count: Count, stacks: [Stack], route: Route) -> Int {
  stacks.sum(stack => share_of(count, stack, route))
}

spec fn share_of(count: Count, stack: Stack, route: Route) -> Int {
  if route.is_taken_by(count, stack) { Int(stack.ballots) } else { 0 }
}

// Whether a bundle names the candidate that its ballots really left, and has all of those ballots.
pub spec fn Bundle.is_true_of(self, count: Count, stacks: [Stack]) -> Bool {
  @route.round < count.rounds.size
    and @from
      == (if @route.round == 0 {
        none
      } else {
        count.rounds[@route.round - 1].outcome.eliminated()
      })
    and @ballots == size_of(count, stacks, @route)
    and every stack in stacks {
      @reason is none or not @route.is_taken_by(count, stack) or @reason == stack.reason()
    }
}

// Keeps just the ballots that are in one bundle.
pub fn follow(count: Count, stacks: [Stack], route: Route) -> List<Stack> {
  require route.round < count.rounds.size
  claim identical(result[..], stacks.filter(stack => route.is_taken_by(count, stack)))

  stacks.filter(stack => route.carries(count, stack))
}

pub fn bundle_on(count: Count, stacks: [Stack], route: Route) -> Bundle {
  require route.round < count.rounds.size

  claim result.route == route and result.is_true_of(count, stacks)

  // A bundle is exactly what its pile gained in that round.
  claim if is_open(route.to, count.rounds[route.round].tally.standing) {
    result.ballots
      == held_by(count, stacks, route.to, route.round)
        - held_by(count, stacks, route.to, route.round - 1)
  }

  proof pile_only_grows(count, stacks, route)
  from = if route.round == 0 { none } else { count.rounds[route.round - 1].outcome.eliminated() }
  carried = follow(count, stacks, route)
  reason = if route.to == :exhausted { shared_reason(carried) } else { none }
  Bundle { route, from, ballots: total(carried), reason }
}

fn shared_reason(stacks: [Stack]) -> Reason? {
  reason = (try stacks.first()).reason()
  if stacks.all(stack => stack.reason() == reason) { reason } else { none }
}

spec fn is_open(pile: Pile, standing: [Id]) -> Bool {
  match pile {
    :candidate(id) => standing.has(id)
    :exhausted => true
  }
}

spec fn held_by(count: Count, stacks: [Stack], pile: Pile, round: Int) -> Int {
  if round < 0 { 0 } else { ballots_in(pile, stacks, count.rounds[round].tally.standing) }
}

proof fn pile_only_grows(count: Count, stacks: [Stack], route: Route) {
  require route.round < count.rounds.size
  claim if is_open(route.to, count.rounds[route.round].tally.standing) {
    ballots_of(stacks.filter(stack => route.carries(count, stack)))
      == held_by(count, stacks, route.to, route.round)
        - held_by(count, stacks, route.to, route.round - 1)
  }

  if stacks.size > 0 { pile_only_grows(count, stacks[..stacks.size - 1], route) }
}

// The bundles that have joined a pile by the round `through`, in the order that they came.
pub fn arrivals(count: Count, stacks: [Stack], pile: Pile, through: Size) -> List<Bundle> {
  require through < count.rounds.size

  // They add up to exactly what's in the pile, so they explain all of a winner's total.
  spec standing = count.rounds[through].tally.standing
  claim if is_open(pile, standing) {
    result.sum(bundle => bundle.ballots) == ballots_in(pile, stacks, standing)
  }

  // Each is credited to the right sender, and none is listed twice.
  claim every bundle in result {
    bundle.route.to == pile and bundle.route.round <= through and bundle.is_true_of(count, stacks)
  }

  claim every i in 1..result.size { result[i - 1].route.round < result[i].route.round }

  // None is left out, even for a candidate who has gone out by then, as the flow chart asks.
  claim every round in 0..=through {
    route = Route { round, to: pile }
    size_of(count, stacks, route) == 0 or any bundle in result { bundle.route == route }
  }

  var found = List<Bundle>()
  for round in 0..through + 1 {
    invariant if round == 0 or is_open(pile, count.rounds[round - 1].tally.standing) {
      found.sum(bundle => bundle.ballots) == held_by(count, stacks, pile, round - 1)
    }

    bundle = bundle_on(count, stacks, Route { round, to: pile })
    if bundle.ballots != 0 { found.push(bundle) }
  }

  found
}

// The bundles that a candidate's pile was split into, largest first, with any exhausted ones last.
pub fn departures(count: Count, stacks: [Stack], id: Id) -> List<Bundle> {
  // They add up to exactly what the candidate had on going out, and nothing leaves anyone else.
  claim match count.elimination_of(id) {
    some(last) =>
      result.sum(bundle => bundle.ballots) == held_by(count, stacks, :candidate(id), last)
    none => result.is_empty()
  }

  claim every bundle in result { bundle.from == id and bundle.is_true_of(count, stacks) }

  // One bundle can't stand in for another of the same size, by being listed twice.
  claim every i, a in result {
    every j, b in result { i == j or a.route.to != b.route.to }
  }

  round = (count.elimination_of(id) else return []) + 1
  piles = count.rounds[round].tally.piles()
  proof all_move_on(count, stacks, round, id, piles)
  bundles = piles.map(to => bundle_on(count, stacks, Route { round, to }))
  prove every i in 0..piles.size {
    bundles[i].ballots == size_of(count, stacks, Route { round, to: piles[i] })
  }

  prove every bundle in bundles { bundle.ballots >= 0 }
  moving = bundles.filter(bundle => bundle.ballots > 0)
  prove moving.sum(bundle => bundle.ballots) == bundles.sum(bundle => bundle.ballots)
  prove moving.sum(bundle => bundle.ballots) == held_by(count, stacks, :candidate(id), round - 1)

  // Sorting only reorders them, so it's enough that no two go to the same pile before that.
  prove every i, a in moving {
    every j, b in moving { i == j or a.route.to != b.route.to }
  }

  moving.sorted_by(bundle => (bundle.route.to == :exhausted, -bundle.ballots))
}

// Each of a loser's ballots takes exactly one of the routes into the next round.
proof fn all_move_on(count: Count, stacks: [Stack], round: Size, loser: Id, piles: [Pile]) {
  require 0 < round < count.rounds.size and count.rounds[round - 1].outcome.eliminated() == loser
  require every pile: Pile {
    piles.has(pile) == is_open(pile, count.rounds[round].tally.standing)
  }

  require every i, a in piles {
    every j, b in piles { i == j or a != b }
  }

  claim piles.sum(to => size_of(count, stacks, Route { round, to }))
    == held_by(count, stacks, :candidate(loser), round - 1)

  prove every stack in stacks {
    piles.sum(to => share_of(count, stack, Route { round, to }))
      == held_by(count, [stack], :candidate(loser), round - 1)
  } by {
    one_moves_on(count, stack, round, loser, piles)
  }

  sum_by_rows_or_columns(
    piles,
    stacks,
    (to, stack) => share_of(count, stack, Route { round, to }),
    to => size_of(count, stacks, Route { round, to }),
    stack => held_by(count, [stack], :candidate(loser), round - 1),
  )
}

proof fn one_moves_on(count: Count, stack: Stack, round: Size, loser: Id, piles: [Pile]) {
  require 0 < round < count.rounds.size and count.rounds[round - 1].outcome.eliminated() == loser
  require every i, a in piles {
    every j, b in piles { i == j or a != b }
  }

  claim piles.sum(to => share_of(count, stack, Route { round, to }))
    == if piles.has(pile_in(count, round, stack))
        and pile_in(count, round - 1, stack) == :candidate(loser) {
          Int(stack.ballots)
        } else {
          0
        }

  stays_put(count, round, stack, pile_in(count, round, stack))
  if piles.size > 0 {
    one_moves_on(count, stack, round, loser, piles[..piles.size - 1])
  }
}

// The choices that a ballot passed over on its way into a bundle that carries it.
pub fn Bundle.skipped_by(self, stack: Stack) -> List<Id> {
  // It never names someone who could still have had the ballot.
  claim every standing: List<Id> {
    if pile_for(stack.ranking, standing) == @route.to {
      every id in result { not standing.has(id) }
    }
  }

  sender = @from else return []
  start = (stack.ranking.find(sender) else return []) + 1
  end = stack.ranking.find_where(id => @route.to == :candidate(id)) else stack.ranking.size
  stack.ranking[start..end]
}
