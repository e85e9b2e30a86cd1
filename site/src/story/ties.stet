// What the page says of the decisions on ties.
import ../rules/contest { Contest }
import ../rules/count { Count }
import ../rules/first_choices { with_fewest }
import ../rules/outcome { Decision }
import ./lists { listed }
import ./words { counted, names }

pub fn recorded_report(contest: Contest, decision: Decision) -> Text {
  "Recorded: {contest.name_of(decision.eliminated)} is eliminated."
}

// Says how many ties were `settled` by first choices, and why any tie that's left in `count`
// wasn't.
pub fn settled_report(contest: Contest, count: Count, settled: Int) -> Text {
  done = "Settled {counted(settled, "tie")} by first choices."
  left = count.open_tie() else return done
  level = names(contest, with_fewest(left, count.rounds[0].tally))
  "{done} {level} share the fewest, so the tie in round {left.round + 1} still needs a decision."
}

pub fn outdated_warning(contest: Contest, count: Count, decision: Decision) -> Text {
  votes = count.rounds[0].tally.votes
  firsts = decision.tie.candidates.map(id => "{votes[id].with_commas()} for {contest.name_of(id)}")
  "{contest.name_of(decision.eliminated)} goes out in round {decision.tie.round + 1} for having the "
    + "fewest first choices, but doesn't now have fewer than everyone else in that tie. First "
    + "choices are now {listed(firsts)}. The decision still applies, and can be withdrawn under "
    + "“Decisions on ties”."
}
