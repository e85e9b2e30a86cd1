// Says what happened in a round, and why.
import ../rules/ballots { total }
import ../rules/bundles { Bundle, follow }
import ../rules/contest { Contest }
import ../rules/count { Count, Round }
import ./words { counted, names }

pub fn round_title(contest: Contest, round: Round) -> Text {
  match round.outcome {
    :won(winner) => "{contest.name_of(winner)} wins"
    :came_last(loser) => "{contest.name_of(loser)} is eliminated"
    :decided(decision) => "{contest.name_of(decision.eliminated)} is eliminated"
    :paused(_) => "A tie for last place"
  }
}

pub fn round_story(contest: Contest, round: Round) -> Text {
  tally = round.tally
  needed = "It takes {counted(tally.majority(), "vote")} to win"
  match round.outcome {
    :won(winner) =>
      "{needed}, and {contest.name_of(winner)} has {tally.votes[winner].with_commas()}."
    :came_last(loser) => {
      "{needed}, and nobody has that. {contest.name_of(loser)} is last, with "
        + "{tally.votes[loser].with_commas()}."
    }
    :decided(decision) => {
      "{needed}, and nobody has that. {names(contest, decision.tie.candidates)} tied for last with "
        + "{decision.tie.votes.with_commas()} each, and a recorded decision settled it."
    }
    :paused(tie) => {
      "{needed}, and nobody has that. {names(contest, tie.candidates)} have "
        + "{tie.votes.with_commas()} each. The votes can't separate them, so someone has to decide."
    }
  }
}

// Says how many of a bundle's ballots passed over someone who was already out, if any did.
pub fn skip_note(contest: Contest, count: Count, bundle: Bundle) -> Text? {
  skipping =
    follow(count, count.stacks, bundle.route).filter(it => not bundle.skipped_by(it).is_empty())
  if skipping.is_empty() { return none }
  passed = Set.of(skipping.flat_map(it => bundle.skipped_by(it)))
  skipped = count.rounds
    .filter_map(round => round.outcome.eliminated())
    .filter(id => passed.has(id))
    .map(id => contest.name_of(id))
  "{total(skipping).with_commas()} skipped {skipped.join(" or ")}, already out"
}
