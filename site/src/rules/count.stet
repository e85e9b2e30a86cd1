// The whole count, round by round.
import ./ballots { Id, Pile, Stack, ballots_of, total }
import ./outcome { Decision, Outcome, Tie }
import ./tally { Tally }

pub data Round { tally: Tally, outcome: Outcome }

// `stacks` are the valid ballots. Only this file can make a Count, so whatever the page draws from
// one keeps these claims.
pub type Count { pub readonly stacks: List<Stack>, pub readonly rounds: List<Round> }
  where not rounds.is_empty()
  // In every round, candidates' votes plus exhausted ballots equal the number of valid ballots.
  claim every round in @rounds {
    round.tally.votes.sum() + round.tally.exhausted == ballots_of(@stacks)
  }
  // Each ballot counts for its highest choice who is still standing.
  claim every round in @rounds { round.tally.is_count_of(@stacks) }
  // One candidate leaves at the end of each round, and nobody comes back.
  claim every next in 1..@rounds.size { @rounds[next - 1].leads_to(@rounds[next].tally.standing) }
  // The count goes on until someone wins or a tie pauses it.
  claim @rounds[@rounds.size - 1].outcome.eliminated() is none

pub spec fn Round.leads_to(self, next_standing: [Id]) -> Bool {
  loser = @outcome.eliminated() else return false
  every id: Id {
    next_standing.has(id) == (@tally.standing.has(id) and id != loser)
  }
}

// Returns none if there's nothing to count.
pub fn Count.of(candidates: [Id], entered: [Stack], decisions: [Decision]) -> Count? {
  require entered.all(stack => stack.ranking.all(id => candidates.has(id)))
  claim (result is none) == entered.all(stack => not stack.is_valid())
  claim if result is some(count) {
    count.stacks == entered.filter(stack => stack.is_valid())
      and count.rounds[0].tally.standing == candidates
      and every number, round in count.rounds {
        round.outcome.follows_from(number, round.tally, decisions)
      }
  }

  claim if result is some(count) {
    every round in count.rounds {
      every id in round.tally.standing { candidates.has(id) }
    }
  }

  stacks = entered.filter(stack => stack.is_valid())
  if stacks.is_empty() { return none }

  var rounds = List<Round>(), standing = candidates.list()
  loop {
    invariant every id in standing { candidates.has(id) }
    invariant if rounds.is_empty() {
      standing == candidates
    } else {
      rounds[0].tally.standing == candidates and rounds[rounds.size - 1].leads_to(standing)
    }

    tally = Tally.of(stacks, standing)
    outcome = Outcome.of(rounds.size, tally, decisions)
    rounds.push(Round { tally, outcome })
    loser = outcome.eliminated() else return Count { stacks, rounds }
    standing.retain(id => id != loser)
  }
}

pub fn Count.valid_ballots(self) -> Int {
  claim result == ballots_of(@stacks)

  total(@stacks)
}

pub fn Count.last_round(self) -> Size { @rounds.size - 1 }

pub fn Count.winner(self) -> Id? {
  :won(winner) = @rounds[@last_round()].outcome else return none
  winner
}

pub fn Count.open_tie(self) -> Tie? {
  :paused(tie) = @rounds[@last_round()].outcome else return none
  tie
}

// The round at whose end a candidate went out.
pub fn Count.elimination_of(self, id: Id) -> Size? {
  try @rounds.find_where(round => round.outcome.eliminated() == id)
}

// The last round in which a pile was counted.
pub fn Count.last_round_of(self, pile: Pile) -> Size {
  :candidate(id) = pile else return @last_round()
  @elimination_of(id) else @last_round()
}
