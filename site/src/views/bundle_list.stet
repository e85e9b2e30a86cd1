import ../focus
import ../rules/bundles { Bundle }
import ../rules/count { Count }
import ../store
import ../story/rounds { skip_note }
import ../story/words { bundle_name, pile_name }
import ./colors { bundle_color, pile_color }

// Which end of its bundles a list names, when they all share the other.
pub type End = sender | receiver

pub view BundleList(count: Count, bundles: [Bundle], end: End) {
  live largest = bundles.map(bundle => bundle.ballots).max() else 1

  <ul class="bundles">
    for bundle in bundles key bundle.route {
      color = if end == :sender { bundle_color(bundle) } else { pile_color(bundle.route.to) }
      <li>
        <button
          class="plain bundle color-{color}"
          aria-label="Follow {bundle_name(store.contest, bundle)}"
          on.click={focus.follow(bundle.route)}
        >
          <span class="name">{end_name(bundle, end)}</span>
          <b>{bundle.ballots.with_commas()}</b>
          <span class="meter" style.width="{100.0 * F64(bundle.ballots) / F64(@largest)}%"></span>
          if skip_note(store.contest, count, bundle) is some(note) { <small>{note}</small> }
        </button>
      </li>
    }
  </ul>
}

fn end_name(bundle: Bundle, end: End) -> Text {
  if end == :receiver { return pile_name(store.contest, bundle.route.to) }
  sender = bundle.from else return "First choices"
  "From {store.contest.name_of(sender)}"
}
