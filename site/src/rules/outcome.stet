// How a round ends: someone wins, someone is eliminated, or a tie waits for a decision.
import json { Json }
import ./ballots { Id, max_candidates }
import ./tally { Tally }

// A tie for last place. `round` counts from 0, and `candidates` is in the order of their Ids, so
// that the same tie is recognized however the candidates are listed.
pub data Tie is Json { round: Size, candidates: List<Id>, votes: Int }

// A decision settles only the very tie that it was recorded for.
pub data Decision is Json { tie: Tie, eliminated: Id, reason: Text, recorded_at: Moment }
  where tie.candidates.has(eliminated)

// Picks who goes out. Each tied candidate has one lot, and there's one draw among all of the lots,
// so a place in the list protects nobody.
pub fn Tie.draw_lots(self) -> Id {
  require not @candidates.is_empty()
  claim Random.below.calls.size == 1
  claim any Random.below(lots) returned drawn {
    lots == @candidates.size and result == @candidates[drawn]
  }

  @candidates[Random.below(@candidates.size)]
}

pub type Outcome = won(Id) | came_last(Id) | decided(Decision) | paused(Tie)

pub fn Outcome.eliminated(self) -> Id? {
  // Other claims rest on this function, so it has its own. Nobody goes out while a tie waits, and
  // a decision removes the candidate that it names.
  claim (result is none) == (self is :won(_) | :paused(_))
  claim if self is :came_last(loser) { result == loser }
  claim if self is :decided(decision) { result == decision.eliminated }

  match self {
    :came_last(id) => id
    :decided(decision) => decision.eliminated
    :won(_) | :paused(_) => none
  }
}

pub spec fn has_majority(id: Id, tally: Tally) -> Bool {
  tally.standing.has(id) and 2 * tally.votes[id] > tally.votes.sum()
}

pub spec fn is_last(id: Id, tally: Tally) -> Bool {
  tally.standing.has(id) and every other in tally.standing { tally.votes[id] <= tally.votes[other] }
}

pub spec fn Tie.is_well_formed(self) -> Bool {
  @candidates.size >= 2
    and @votes >= 0
    and every i in 1..@candidates.size { @candidates[i - 1] < @candidates[i] }
}

pub spec fn Tie.is_for_last_place(self, round: Size, tally: Tally) -> Bool {
  @round == round
    and @is_well_formed()
    and (every id: Id { @candidates.has(id) == is_last(id, tally) })
    and every id in @candidates { tally.votes[id] == @votes }
}

// The rules for ending a round. None of them looks at anyone's place in a list.
pub spec fn Outcome.fits(self, round: Size, tally: Tally) -> Bool {
  is_open = every id: Id { not has_majority(id, tally) }
  match self {
    :won(winner) => has_majority(winner, tally)
    :came_last(loser) => is_open and every id: Id { is_last(id, tally) == (id == loser) }
    :decided(decision) => is_open and decision.tie.is_for_last_place(round, tally)
    :paused(tie) => is_open and tie.is_for_last_place(round, tally)
  }
}

// A tie is settled by a decision that was recorded for it, and pauses only if there's none.
pub spec fn Outcome.heeds(self, decisions: [Decision]) -> Bool {
  match self {
    :won(_) | :came_last(_) => true
    :decided(decision) => decisions.has(decision)
    :paused(tie) => decisions.all(it => it.tie != tie)
  }
}

pub fn Outcome.of(round: Size, tally: Tally, decisions: [Decision]) -> Outcome {
  proved require not tally.standing.is_empty()
  claim result.fits(round, tally) and result.heeds(decisions)

  // Whatever else happens, nobody goes out while someone with fewer votes stays in.
  claim if result.eliminated() is some(loser) { is_last(loser, tally) }

  // Nor does anyone go out in place of a rival with as many votes, unless a decision names them.
  claim if result.eliminated() is some(loser) {
    (every rival in tally.standing { rival == loser or tally.votes[rival] > tally.votes[loser] })
      or any decision in decisions { decision.tie.round == round and decision.eliminated == loser }
  }

  if tally.standing.first_where(id => 2 * tally.votes[id] > tally.in_play()) is some(winner) {
    return :won(winner)
  }

  last = last_placed(tally)
  if last.size == 1 { return :came_last(last[0]) }

  tie = Tie { round, candidates: last, votes: tally.votes[last[0]] }
  if decisions.first_where(it => it.tie == tie) is some(decision) { return :decided(decision) }
  :paused(tie)
}

fn last_placed(tally: Tally) -> List<Id> {
  require not tally.standing.is_empty()
  claim not result.is_empty()
  claim every id: Id { result.has(id) == is_last(id, tally) }
  claim every i in 1..result.size { result[i - 1] < result[i] }

  lowest = tally.standing.min_by(id => tally.votes[id]) else panic("someone is standing")
  var found = List<Id>()
  for id in 0..max_candidates {
    if tally.standing.has(id) and tally.votes[id] == tally.votes[lowest] { found.push(id) }
  }

  found
}
