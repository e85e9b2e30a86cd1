// The proof that list order settles nothing. None of this file runs.
import ./ballots { Id, Pile, Stack, ballots_in, max_candidates, pile_for }
import ./contest { Contest }
import ./count { Count }
import ./outcome { Decision, Outcome, has_majority, is_last }
import ./tally { Tally }

// However the candidates, the ballots and the decisions are listed, every round ends the same way.
pub proof fn list_order_changes_nothing(a: Contest, b: Contest) {
  require every id: Id { a.has(id) == b.has(id) }
  require is_permutation(a.stacks(), b.stacks()) and is_permutation(a.decisions, b.decisions)
  claim if a.count() returns some(first) and b.count() returns some(second) {
    first.rounds.size == second.rounds.size
      and every i in 0..first.rounds.size { first.rounds[i].outcome == second.rounds[i].outcome }
  }

  if a.count() is some(first) and b.count() is some(second) {
    permutation_filter(a.stacks(), b.stacks(), stack => not stack.ranking.is_empty())
    rounds_agree(first, second, a.decisions, min(first.rounds.size, second.rounds.size) - 1)
  }
}

spec fn are_same_people(a: [Id], b: [Id]) -> Bool {
  every id: Id { a.has(id) == b.has(id) }
}

spec fn has_one_for_each_tie(decisions: [Decision]) -> Bool {
  every a in decisions {
    every b in decisions { a.tie != b.tie or a == b }
  }
}

proof fn rounds_agree(a: Count, b: Count, decisions: [Decision], through: Size) {
  require through < a.rounds.size and through < b.rounds.size
  require is_permutation(a.stacks, b.stacks) and has_one_for_each_tie(decisions)
  require are_same_people(a.rounds[0].tally.standing, b.rounds[0].tally.standing)
  require every round in a.rounds { round.outcome.heeds(decisions) }
  require every round in b.rounds { round.outcome.heeds(decisions) }
  claim are_same_people(a.rounds[through].tally.standing, b.rounds[through].tally.standing)
  claim every i in 0..=through { a.rounds[i].outcome == b.rounds[i].outcome }

  if through > 0 { rounds_agree(a, b, decisions, through - 1) }
  (first, second) = (a.rounds[through], b.rounds[through])
  prove every id: Id { first.tally.votes[id] == second.tally.votes[id] } by {
    piles_agree(:candidate(id), a.stacks, b.stacks, first.tally.standing, second.tally.standing)
  }

  outcomes_agree(through, first.tally, second.tally, first.outcome, second.outcome, decisions)
}

proof fn piles_agree(pile: Pile, a: [Stack], b: [Stack], a_standing: [Id], b_standing: [Id]) {
  require is_permutation(a, b) and are_same_people(a_standing, b_standing)
  claim ballots_in(pile, a, a_standing) == ballots_in(pile, b, b_standing)

  // A ballot's pile depends on who is standing, and not on how they're listed.
  prove every stack in a {
    pile_for(stack.ranking, a_standing) == pile_for(stack.ranking, b_standing)
  }
}

// The rules leave only one way for a round to end.
proof fn outcomes_agree(
  round: Size,
  a: Tally,
  b: Tally,
  first: Outcome,
  second: Outcome,
  decisions: [Decision],
) {
  require a.votes == b.votes and are_same_people(a.standing, b.standing)
  require first.fits(round, a) and second.fits(round, b)
  require first.heeds(decisions) and second.heeds(decisions) and has_one_for_each_tie(decisions)
  claim first == second

  if first is :won(x) and second is :won(y) {
    prove x == y or a.votes[x] + a.votes[y] <= a.votes.sum()
  }

  prove every id: Id {
    has_majority(id, a) == has_majority(id, b) and is_last(id, a) == is_last(id, b)
  }

  if tied_in(first) is some(x) { prove x[0] != x[1] and is_last(x[0], a) and is_last(x[1], a) }
  if tied_in(second) is some(y) { prove y[0] != y[1] and is_last(y[0], b) and is_last(y[1], b) }
  if tied_in(first) is some(x) and tied_in(second) is some(y) { sorted_lists_agree(x, y) }
}

spec fn tied_in(outcome: Outcome) -> List<Id>? {
  match outcome {
    :decided(decision) => decision.tie.candidates
    :paused(tie) => tie.candidates
    :won(_) | :came_last(_) => none
  }
}

proof fn sorted_lists_agree(a: [Id], b: [Id]) {
  require every i in 1..a.size { a[i - 1] < a[i] }
  require every i in 1..b.size { b[i - 1] < b[i] }
  require are_same_people(a, b)
  claim a == b

  if a.size > 0 and b.size > 0 { sorted_lists_agree(a[1..], b[1..]) }
}
