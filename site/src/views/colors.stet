// style.css has a class "color-N" for each of these numbers, which sets the variable --color.
import ../rules/ballots { Pile, max_candidates }
import ../rules/bundles { Bundle }
import ../rules/marks { Mark }

pub fn pile_color(pile: Pile) -> Int {
  match pile {
    :candidate(id) => id
    :exhausted => max_candidates
  }
}

// A bundle keeps the color of whoever sent it, so that a pile's stripes show where it came from.
pub fn bundle_color(bundle: Bundle) -> Int { bundle.from else pile_color(bundle.route.to) }

// A mark that isn't a name counts for nobody, so it has the exhausted pile's color.
pub fn mark_color(mark: Mark) -> Int {
  pile_color(if mark is :candidate(id) { :candidate(id) } else { :exhausted })
}
