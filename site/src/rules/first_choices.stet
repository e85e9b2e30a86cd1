// Settling ties by looking back: whoever had the fewest votes in round 1 goes out.
import ./ballots { Id }
import ./contest { Contest, Refusal }
import ./labels { listed }
import ./outcome { Decision, Tie }
import ./tally { Tally }

// Those in a tie who had the fewest votes in the `first` round.
pub fn with_fewest(tie: Tie, first: Tally) -> List<Id> {
  tie.candidates.filter(id => tie.candidates.all(other => first.votes[id] <= first.votes[other]))
}

fn reason_against(loser: Id, tie: Tie, first: Tally) -> Text {
  others = tie.candidates.filter(id => id != loser).map(id => first.votes[id]).sorted()
  "Fewest first choices: {first.votes[loser].with_commas()}, "
    + "against {listed(others.map(votes => votes.with_commas()))}"
}

// Records a decision on the tie that's `waiting`, and on each later one that has none, and returns
// how many. It stops at a tie whose fewest first choices are shared, since only list order could
// pick one of those candidates.
pub fn settle_ties(edit contest: Contest, waiting: Tie, now: Moment) -> Int {
  count = contest.count() else fail Refusal.tie_not_open
  if count.open_tie() != waiting { fail Refusal.tie_not_open }

  first = count.rounds[0].tally
  var updated = contest, next = count.open_tie()
  while next is some(tie) {
    [loser] = with_fewest(tie, first)[..] else break
    reason = reason_against(loser, tie, first)
    updated.record(Decision { tie, eliminated: loser, reason, recorded_at: now })
    next = updated.count()?.open_tie()
  }

  settled = updated.decisions.size - contest.decisions.size
  contest = updated
  settled
}
