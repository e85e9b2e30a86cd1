// The whole count, round by round.
import ./ballots { Id, Pile, Stack, are_distinct, ballots_in, ballots_of, pile_for, total }
import ./outcome { Decision, Outcome, Tie, has_majority }
import ./tally { Tally }

pub data Round { tally: Tally, outcome: Outcome }

// `stacks` are the valid ballots. Only this file can make a Count, so whatever the page draws from
// one keeps these claims.
pub type Count { pub readonly stacks: List<Stack>, pub readonly rounds: List<Round> }
  where not rounds.is_empty()
  // In every round, candidates' votes plus exhausted ballots equal the number of valid ballots.
  claim every round in @rounds {
    round.tally.votes.sum() + round.tally.exhausted == ballots_of(@stacks)
  }
  // The reasons add up to the exhausted ballots.
  claim every round in @rounds {
    reasons = round.tally.reasons
    reasons.overvote + reasons.skipped_ranks + reasons.no_choice_left == round.tally.exhausted
  }
  // Each ballot counts for its highest choice who is still standing.
  claim every round in @rounds { round.tally.is_count_of(@stacks) }
  // The ballots never all run out, so there's always someone left to win.
  claim every round in @rounds { round.tally.votes.sum() > 0 }
  claim every round in @rounds { are_distinct(round.tally.standing) }
  // Each round ends as its own figures say.
  claim every number, round in @rounds { round.outcome.fits(number, round.tally) }
  // One candidate leaves at the end of each round, and nobody comes back.
  claim every next in 1..@rounds.size { @rounds[next - 1].leads_to(@rounds[next].tally.standing) }
  // The count goes on until someone wins or a tie pauses it.
  claim @rounds[@rounds.size - 1].outcome.eliminated() is none

pub spec fn Round.leads_to(self, next_standing: [Id]) -> Bool {
  loser = @outcome.eliminated() else return false
  every id: Id {
    next_standing.has(id) == (@tally.standing.has(id) and id != loser)
  }
}

// Returns none if there's nothing to count.
pub fn Count.of(candidates: [Id], entered: [Stack], decisions: [Decision]) -> Count? {
  proved require are_distinct(candidates)
  require entered.all(stack => stack.ranking.all(id => candidates.has(id)))
  claim terminates
  claim (result is none) == entered.all(stack => not stack.is_valid())
  claim if result is some(count) {
    count.stacks == entered.filter(stack => stack.is_valid())
      and count.rounds[0].tally.standing == candidates
      and every round in count.rounds { round.outcome.heeds(decisions) }
  }

  claim if result is some(count) {
    every round in count.rounds {
      every id in round.tally.standing { candidates.has(id) }
    }
  }

  stacks = entered.filter(stack => stack.is_valid())
  if stacks.is_empty() { return none }

  var rounds = List<Round>(), standing = candidates.list()
  loop {
    decreases standing.size
    invariant any stack in stacks { pile_for(stack.ranking, standing) != :exhausted }
    invariant are_distinct(standing)
    invariant if rounds.is_empty() {
      standing == candidates
    } else {
      rounds[0].tally.standing == candidates and rounds[rounds.size - 1].leads_to(standing)
    }

    tally = Tally.of(stacks, standing)
    proof some_are_in_play(stacks, standing)
    outcome = Outcome.of(rounds.size, tally, decisions)
    rounds.push(Round { tally, outcome })
    loser = outcome.eliminated() else return Count { stacks, rounds }
    proof a_rival_has_some(stacks, standing, loser)
    standing.retain(id => id != loser)
  }
}

proof fn some_are_in_play(stacks: [Stack], standing: [Id]) {
  claim if any stack in stacks { pile_for(stack.ranking, standing) != :exhausted } {
    ballots_in(:exhausted, stacks, standing) < ballots_of(stacks)
  }
}

proof fn a_rival_has_some(stacks: [Stack], standing: [Id], loser: Id) {
  claim ballots_in(:candidate(loser), stacks, standing) + ballots_in(:exhausted, stacks, standing)
      == ballots_of(stacks)
    or any stack in stacks {
      pile_for(stack.ranking, standing) is :candidate(rival) and rival != loser
    }
}

pub fn Count.valid_ballots(self) -> Int {
  claim result == ballots_of(@stacks)

  total(@stacks)
}

pub fn Count.last_round(self) -> Size { @rounds.size - 1 }

pub fn Count.winner(self) -> Id? {
  // The page names whoever has a majority in the last round, and otherwise names nobody.
  claim every id: Id {
    (result == id) == has_majority(id, @rounds[@rounds.size - 1].tally)
  }

  :won(winner) = @rounds[@last_round()].outcome else return none
  winner
}

pub fn Count.open_tie(self) -> Tie? {
  // A count with no winner always asks for a decision, and asks about the tie that stopped it.
  spec last = @rounds[@rounds.size - 1]
  claim (result is none) == (@winner() is not none)
  claim if result is some(tie) {
    last.outcome == :paused(tie) and tie.is_for_last_place(@rounds.size - 1, last.tally)
  }

  :paused(tie) = @rounds[@last_round()].outcome else return none
  tie
}

// The round at whose end a candidate went out.
pub fn Count.elimination_of(self, id: Id) -> Size? {
  claim if result is some(round) {
    round + 1 < @rounds.size
      and @rounds[round].tally.standing.has(id)
      and not @rounds[round + 1].tally.standing.has(id)
  }

  claim if result is none {
    every round in @rounds { round.outcome.eliminated() != id }
  }

  try @rounds.find_where(round => round.outcome.eliminated() == id)
}

// The last round in which a pile was counted.
pub fn Count.last_round_of(self, pile: Pile) -> Size {
  // A centered candidate's total is taken from this round, so it's never one after they went out.
  claim result < @rounds.size
  claim if pile == :exhausted { result == @rounds.size - 1 }
  claim if pile is :candidate(id) and @rounds[0].tally.standing.has(id) {
    @rounds[result].tally.standing.has(id)
      and (result == @rounds.size - 1 or not @rounds[result + 1].tally.standing.has(id))
  }

  :candidate(id) = pile else return @last_round()
  @elimination_of(id) else @last_round()
}

// The votes that transfers added to a candidate, by the last round that they were in.
pub fn Count.gain_of(self, id: Id) -> Int {
  @rounds[@last_round_of(:candidate(id))].tally.votes[id] - @rounds[0].tally.votes[id]
}
