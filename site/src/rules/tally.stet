// Sorting the ballots into piles for one round.
import ./ballots {
  Id, Pile, Reason, Stack, ballots_in, ballots_of, exhausted_by, max_candidates, pile_for,
}

// How many ballots are exhausted for each reason.
pub data Reasons { overvote: Int = 0, skipped_ranks: Int = 0, no_choice_left: Int = 0 }

pub fn Reasons.size_of(self, reason: Reason) -> Int {
  match reason {
    :overvote => @overvote
    :skipped_ranks => @skipped_ranks
    :no_choice_left => @no_choice_left
  }
}

fn Reasons.add(edit self, stack: Stack) {
  match stack.reason() {
    :overvote => @overvote += stack.ballots
    :skipped_ranks => @skipped_ranks += stack.ballots
    :no_choice_left => @no_choice_left += stack.ballots
  }
}

// `votes` is indexed by a candidate's Id, and is 0 for anyone who isn't standing.
pub data Tally { standing: List<Id>, votes: List<Int>, exhausted: Int, reasons: Reasons }
  where votes.size == max_candidates and votes.all(it => it >= 0)

// Whether this is the true count of those ballots.
pub spec fn Tally.is_count_of(self, stacks: [Stack]) -> Bool {
  @exhausted == ballots_in(:exhausted, stacks, @standing)
    and (every reason: Reason {
      @reasons.size_of(reason) == exhausted_by(reason, stacks, @standing)
    })
    and every id: Id { @votes[id] == ballots_in(:candidate(id), stacks, @standing) }
}

pub fn Tally.of(stacks: [Stack], standing: [Id]) -> Tally {
  claim result.standing == standing and result.is_count_of(stacks)
  claim result.votes.sum() + result.exhausted == ballots_of(stacks)
  claim result.reasons.overvote + result.reasons.skipped_ranks + result.reasons.no_choice_left
    == result.exhausted
  claim every id: Id {
    result.votes[id] >= 0 and (standing.has(id) or result.votes[id] == 0)
  }

  var votes = List.filled(max_candidates, 0), exhausted = 0, reasons = Reasons {}
  for stack in stacks {
    match pile_for(stack.ranking, standing) {
      :candidate(id) => votes[id] += stack.ballots
      :exhausted => {
        exhausted += stack.ballots
        reasons.add(stack)
      }
    }
  }

  Tally { standing, votes, exhausted, reasons }
}

// Every pile that a ballot could be in.
pub fn Tally.piles(self) -> List<Pile> { @standing.map(id => Pile.candidate(id)) + [:exhausted] }

pub fn Tally.size_of(self, pile: Pile) -> Int {
  claim every id: Id { pile != :candidate(id) or result == @votes[id] }
  claim pile != :exhausted or result == @exhausted

  match pile {
    :candidate(id) => @votes[id]
    :exhausted => @exhausted
  }
}

// The ballots that still count for someone.
pub fn Tally.in_play(self) -> Int { @votes.sum() }

// The fewest votes that are more than half of the ballots in play.
pub fn Tally.majority(self) -> Int {
  claim 2 * result > @votes.sum() and 2 * (result - 1) <= @votes.sum()

  @in_play() / 2 + 1
}
