// Explains the result in sentences that could be read out as they are.
import ../rules/ballots { Id }
import ../rules/contest { Contest }
import ../rules/count { Count }
import ../rules/tally { Tally }
import ./words { counted, names, percent, place }

pub fn headline(contest: Contest, count: Count) -> Text {
  winner = count.winner() else return "The count is paused on a tie"
  name = contest.name_of(winner)
  if count.rounds.size == 1 { return "{name} won on first choices alone" }
  "{name} started {place(count.rounds[0].tally, winner)} and won"
}

pub fn explanation(contest: Contest, count: Count) -> Text {
  "{the_result(contest, count)}{the_overvotes(contest)}{the_skips(contest)}"
}

fn the_overvotes(contest: Contest) -> Str {
  if not contest.ballots.any((marks, _) => marks.has(:overvote)) { return "" }
  match contest.settings.overvotes {
    :stop => " A ballot stopped if it came to an overvote."
    :pass_over => " Overvotes were passed over."
  }
}

fn the_skips(contest: Contest) -> Str {
  if not contest.ballots.any((marks, _) => marks.has(:skipped)) { return "" }
  match contest.settings.skips {
    :pass_over => " Skipped ranks were passed over."
    :two_stop => " A single skipped rank was passed over, but two in a row before a later mark stopped a ballot."
  }
}

fn the_result(contest: Contest, count: Count) -> Text {
  if count.open_tie() is some(tie) {
    return "{names(contest, tie.candidates)} are tied for last in round {tie.round + 1}, with "
      + "{counted(tie.votes, "vote")} each. No ballot moves until a decision is recorded."
  }

  winner = count.winner() else panic("a count that isn't paused has a winner")
  if count.rounds.size == 1 {
    return "{contest.name_of(winner)} won {the_finish(count, winner)}"
  }

  "{the_start(contest, count, winner)} {the_transfers(contest, count, winner)} "
    + "{the_ties(count)}{the_lead(contest, count, winner)} {the_finish(count, winner)}"
}

fn leaders(tally: Tally) -> List<Id> {
  tally.standing.filter(id => tally.standing.all(other => tally.votes[other] <= tally.votes[id]))
}

fn the_start(contest: Contest, count: Count, winner: Id) -> Text {
  first = count.rounds[0].tally
  began = "{contest.name_of(winner)} began with {counted(first.votes[winner], "first choice")}"
  rivals = leaders(first).filter(id => id != winner)
  if rivals.is_empty() { return "{began}, ahead but short of a majority." }
  gap = first.votes[rivals[0]] - first.votes[winner]
  "{began}, {if gap == 0 { "level with" } else { "{gap.with_commas()} behind" }} {names(contest, rivals)}."
}

fn the_transfers(contest: Contest, count: Count, winner: Id) -> Text {
  span = counted(count.last_round(), "elimination")
  added = "Over {span}, transfers added {counted(count.gain_of(winner), "vote")}"
  [rival] = leaders(count.rounds[0].tally).filter(id => id != winner)[..] else return "{added}."
  ending = if count.elimination_of(rival) is some(round) {
    " and went out in round {round + 1}"
  } else {
    ""
  }

  "{added}, while {contest.name_of(rival)} gained {count.gain_of(rival).with_commas()}{ending}."
}

fn the_ties(count: Count) -> Text {
  settled = count.rounds.count(round => round.outcome is :decided(_))
  match settled {
    0 => ""
    1 => "A recorded decision settled a tie on the way. "
    else => "Recorded decisions settled {settled} ties on the way. "
  }
}

fn the_lead(contest: Contest, count: Count, winner: Id) -> Text {
  name = contest.name_of(winner)
  if setbacks(name, count, winner) is some(story) { return "{story}{name} won" }
  behind = count.rounds.find_last_where(round => leaders(round.tally) != [winner])
    else return "{name} led in every round, and won"
  "{name} took the lead in round {behind + 2}, and won"
}

// Tells of each time that a winner who led at first fell behind, if they ever did.
fn setbacks(name: Str, count: Count, winner: Id) -> Text? {
  if leaders(count.rounds[0].tally) != [winner] { return none }
  var story = "", is_behind = false
  for number, round in count.rounds {
    ahead = leaders(round.tally)
    if not is_behind and not ahead.has(winner) {
      again = if story.is_empty() { "" } else { " again" }
      story.add("{name} fell behind{again} in round {number + 1}, ")
      is_behind = true
    } else if is_behind and ahead == [winner] {
      story.add("and won the lead back in round {number + 1}. ")
      is_behind = false
    }
  }

  if story.is_empty() { none } else { story }
}

// Exhausted ballots can leave a winner with no majority of the valid ones, so both shares are
// given.
fn the_finish(count: Count, winner: Id) -> Text {
  last = count.rounds[count.last_round()].tally
  (votes, in_play) = (last.votes[winner], last.in_play())
  of_valid = winning_share(votes, count.valid_ballots())
  if last.exhausted == 0 {
    return "with {votes.with_commas()} of the {counted(in_play, "valid ballot")} ({of_valid})."
  }

  "with {votes.with_commas()} of the {counted(in_play, "ballot")} still in play "
    + "({winning_share(votes, in_play)}, or {of_valid} of all valid ballots)."
}

// A majority that's rounded to a half would read as a tie.
fn winning_share(votes: Int, whole: Int) -> Text {
  share = percent(votes, whole)
  if share == "50.0%" and 2 * votes > whole { "just over 50%" } else { share }
}
