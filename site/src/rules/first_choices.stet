// Settling ties by looking back: whoever had the fewest votes in round 1 goes out.
import ../story/lists { listed }
import ./ballots { Id }
import ./contest { Contest, Refusal }
import ./count { Count }
import ./outcome { Decision, Tie }
import ./tally { Tally }

const reason_start = "Fewest first choices:"

spec fn has_fewest(id: Id, tie: Tie, first: Tally) -> Bool {
  tie.candidates.has(id) and every other in tie.candidates { first.votes[id] <= first.votes[other] }
}

spec fn is_fewest_shared(tie: Tie, first: Tally) -> Bool {
  any a in tie.candidates {
    any b in tie.candidates {
      a != b and has_fewest(a, tie, first) and has_fewest(b, tie, first)
    }
  }
}

// Those in a tie who had the fewest votes in the `first` round.
pub fn with_fewest(tie: Tie, first: Tally) -> List<Id> {
  require not tie.candidates.is_empty()
  claim every id: Id { result.has(id) == has_fewest(id, tie, first) }
  claim if tie.is_well_formed() and result.size != 1 { is_fewest_shared(tie, first) }

  lowest = tie.candidates.min_by(id => first.votes[id]) else panic("someone is tied")
  found = tie.candidates.filter(id => first.votes[id] == first.votes[lowest])
  prove found.has(lowest)
  prove if tie.is_well_formed() and found.size > 1 { found[0] < found[1] }
  found
}

fn reason_against(loser: Id, tie: Tie, first: Tally) -> Text {
  // This is how `outdated_decisions` knows such a decision.
  claim result.starts_with(reason_start)

  others = tie.candidates.filter(id => id != loser).map(id => first.votes[id]).sorted()
  "{reason_start} {first.votes[loser].with_commas()}, "
    + "against {listed(others.map(votes => votes.with_commas()))}"
}

// Records a decision on the tie that's `waiting`, and on each later one that has none, and returns
// how many. It stops at a tie whose fewest first choices are shared, since only list order could
// pick one of those candidates.
pub fn settle_ties(edit contest: Contest, waiting: Tie, now: Moment) -> Int {
  claim if fails { identical(contest, old contest) }
  claim if succeeds { old contest.count()?.open_tie() == waiting }

  // It changes no ballot, no setting and no earlier decision, and adds as many as it reports.
  spec earlier = old contest.decisions.size
  claim contest.title == old contest.title and contest.candidates == old contest.candidates
  claim identical(contest.ballots, old contest.ballots) and contest.settings == old contest.settings
  claim contest.decisions.size >= earlier and contest.decisions[..earlier] == old contest.decisions
  claim if succeeds { contest.decisions.size == earlier + result }

  // Each is against someone with the fewest first choices, and its reason is from those figures.
  claim if old contest.count() is some(before) {
    every added in contest.decisions[earlier..] {
      has_fewest(added.eliminated, added.tie, before.rounds[0].tally)
        and added.reason == reason_against(added.eliminated, added.tie, before.rounds[0].tally)
    }
  }

  // Nobody goes out in place of a rival who started level with them, whichever is listed first.
  claim if old contest.count() is some(before) {
    votes = before.rounds[0].tally.votes
    every added in contest.decisions[earlier..] {
      every rival in added.tie.candidates {
        rival == added.eliminated or votes[rival] != votes[added.eliminated]
      }
    }
  }

  // It leaves the count paused only at a tie in which two share the fewest.
  claim if succeeds
      and old contest.count() is some(before)
      and contest.count()?.open_tie() is some(left) {
    is_fewest_shared(left, before.rounds[0].tally)
  }

  // What could be downloaded before still can.
  claim if old contest.has_good_labels_and_ties() { contest.has_good_labels_and_ties() }

  count = contest.count() else fail Refusal.tie_not_open
  if count.open_tie() != waiting { fail Refusal.tie_not_open }

  first = count.rounds[0].tally
  var updated = contest, next = count.open_tie()
  while next is some(tie) {
    invariant next == updated.count()?.open_tie()

    [loser] = with_fewest(tie, first)[..] else break
    reason = reason_against(loser, tie, first)
    updated.record(Decision { tie, eliminated: loser, reason, recorded_at: now })
    next = updated.count()?.open_tie()
  }

  settled = updated.decisions.size - contest.decisions.size
  contest = updated
  settled
}

// The decisions that the count uses, and that give first choices as their reason, against someone
// who no longer has fewer than everyone else in the tie.
pub fn outdated_decisions(count: Count) -> List<Decision> {
  // Whoever goes out for that reason still has fewer than the others, or the decision is listed.
  claim every round in count.rounds {
    if round.outcome is :decided(decision) and decision.reason.starts_with(reason_start) {
      votes = count.rounds[0].tally.votes
      result.has(decision) or every rival in decision.tie.candidates {
        rival == decision.eliminated or votes[decision.eliminated] < votes[rival]
      }
    }
  }

  // There are no false alarms.
  claim every decision in result {
    votes = count.rounds[0].tally.votes
    decision.reason.starts_with(reason_start)
      and (any round in count.rounds { round.outcome == :decided(decision) })
      and any rival in decision.tie.candidates {
        rival != decision.eliminated and votes[rival] <= votes[decision.eliminated]
      }
  }

  count.rounds.filter_map(round => {
    :decided(decision) = round.outcome else return none
    if not decision.reason.starts_with(reason_start) { return none }
    fewest = with_fewest(decision.tie, count.rounds[0].tally)
    if fewest == [decision.eliminated] { none } else { decision }
  })
}
