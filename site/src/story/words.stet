// The names that the page gives to piles, bundles and numbers.
import ../rules/ballots { Id, Pile, Reason }
import ../rules/bundles { Bundle }
import ../rules/contest { Contest }
import ../rules/labels { exhausted_name, ran_out_name }
import ../rules/marks { Mark }
import ../rules/tally { Reasons, Tally }
import ./lists { listed }

pub fn counted(number: Int, noun: Str) -> Text {
  "{number.with_commas()} {noun}{if number == 1 { "" } else { "s" }}"
}

pub fn pile_name(contest: Contest, pile: Pile) -> Text {
  match pile {
    :candidate(id) => contest.name_of(id)
    :exhausted => exhausted_name
  }
}

// As in "288 ballots from Jun Tanaka to Sofia Reyes".
pub fn bundle_name(contest: Contest, bundle: Bundle) -> Text {
  to = pile_name(contest, bundle.route.to)
  sender = bundle.from else return "{counted(bundle.ballots, "first choice")} for {to}"
  leaving = "{counted(bundle.ballots, "ballot")} from {contest.name_of(sender)}"
  match bundle.reason {
    some(:overvote) => "{leaving} that stopped at an overvote"
    some(:skipped_ranks) => "{leaving} that stopped at skipped ranks"
    some(:no_choice_left) => "{leaving} with no choice left"
    none => "{leaving} to {to}"
  }
}

// These go after "exhausted", or after a number of exhausted ballots.
pub table reason_phrase(reason: Reason) -> Str {
  :overvote       => "by overvote"
  :skipped_ranks  => "by skipped ranks"
  :no_choice_left => "with no choice left"
}

pub table reason_name(reason: Reason) -> Str {
  :overvote       => "Stopped at an overvote"
  :skipped_ranks  => "Stopped at skipped ranks"
  :no_choice_left => ran_out_name
}

// The reasons that any ballot has.
pub fn reasons_in(tally: Tally) -> List<Reason> {
  Reason.all.filter(reason => tally.reasons.size_of(reason) > 0)
}

// As in "Ann, Bo and Cy".
pub fn names(contest: Contest, ids: [Id]) -> Text { listed(ids.map(id => contest.name_of(id))) }

pub fn mark_name(contest: Contest, mark: Mark) -> Text {
  match mark {
    :candidate(id) => contest.name_of(id)
    :overvote => "overvote"
    :skipped => "skipped rank"
    :removed => "removed"
  }
}

pub fn marks_text(contest: Contest, marks: [Mark]) -> Text {
  if marks.is_empty() { "blank" } else { marks.map(mark => mark_name(contest, mark)).join(" > ") }
}

pub fn percent(part: Int, whole: Int) -> Text {
  require whole > 0

  "{(100.0 * F64(part) / F64(whole)).to_fixed(1)}%"
}

const ordinals: List<Text> = [
  "first", "second", "third", "fourth", "fifth", "sixth", "seventh", "eighth", "ninth", "tenth",
]

// As in "second", or "joint second" for a place that's shared.
pub fn place(tally: Tally, id: Id) -> Text {
  ahead = tally.standing.count(other => tally.votes[other] > tally.votes[id])
  level = tally.standing.count(other => tally.votes[other] == tally.votes[id])
  if level > 1 { "joint {ordinals[ahead]}" } else { ordinals[ahead] }
}

expect counted(1, "ballot") == "1 ballot" and counted(1200, "ballot") == "1,200 ballots"

test "each of ten places has its own word" {
  tally = Tally {
    standing: List.filled_by(10, id => Id(id)),
    votes: List.filled_by(10, id => 20 - id),
    exhausted: 0,
    reasons: Reasons {},
  }

  expect tally.standing.map(id => place(tally, id)).join(" ")
    == "first second third fourth fifth sixth seventh eighth ninth tenth"
}
