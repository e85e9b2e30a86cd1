// The names that the page gives to piles, bundles and numbers.
import ./rules/ballots { Id, Pile }
import ./rules/bundles { Bundle }
import ./rules/contest { Contest }

pub fn counted(number: Int, noun: Str) -> Text {
  "{number.with_commas()} {noun}{if number == 1 { "" } else { "s" }}"
}

pub fn pile_name(contest: Contest, pile: Pile) -> Text {
  match pile {
    :candidate(id) => contest.name_of(id)
    :exhausted => "Exhausted"
  }
}

// As in "288 ballots from Jun Tanaka to Sofia Reyes".
pub fn bundle_name(contest: Contest, bundle: Bundle) -> Text {
  to = pile_name(contest, bundle.route.to)
  sender = bundle.from else return "{counted(bundle.ballots, "first choice")} for {to}"
  leaving = "{counted(bundle.ballots, "ballot")} from {contest.name_of(sender)}"
  if bundle.route.to == :exhausted { "{leaving} with no choice left" } else { "{leaving} to {to}" }
}
