// Tells the story of one pile, from the first round to its last.
import ../rules/ballots { Pile }
import ../rules/contest { Contest }
import ../rules/count { Count }
import ./lists { listed }
import ./words { counted, percent, place, reason_phrase, reasons_in }

pub fn pile_story(contest: Contest, count: Count, pile: Pile) -> Text {
  :candidate(id) = pile else return exhausted_story(count)
  first = count.rounds[0].tally
  "{contest.name_of(id)} started {place(first, id)} with {counted(first.votes[id], "first choice")}, "
    + "and gained {counted(count.gain_of(id), "vote")} from transfers."
}

fn exhausted_story(count: Count) -> Text {
  last = count.rounds[count.last_round()].tally
  reasons =
    reasons_in(last).map(it => "{last.reasons.size_of(it).with_commas()} {reason_phrase(it)}")
  "A ballot is exhausted when everyone before its stop, or its end, has been eliminated. That "
    + "happened to {counted(last.exhausted, "ballot")}, or "
    + "{percent(last.exhausted, count.valid_ballots())} of the valid ones"
    + if reasons.is_empty() { "." } else { ": {listed(reasons)}." }
}

// How things ended for a pile, as in "Eliminated in round 2".
pub fn ending(count: Count, pile: Pile) -> Text {
  :candidate(id) = pile else return "Counted for nobody"
  if count.elimination_of(id) is some(round) { return "Eliminated in round {round + 1}" }
  last = count.rounds[count.last_round()]
  match last.outcome {
    :won(winner) if winner == id => "Won in round {count.rounds.size}"
    :won(_) => "Finished {place(last.tally, id)}"
    :paused(tie) if tie.candidates.has(id) => "Tied for last"
    else => "Still standing"
  }
}
