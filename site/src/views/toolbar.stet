// The strip above the drawing, which says what's in view and leads back out of it.
import icons { Icon }
import ../focus
import ../rules/bundles { Bundle }
import ../rules/trail { Trail }
import ../store
import ../story/words { pile_name }

pub view TrailBar(trail: Trail) {
  <button class="small" on.click={focus.back_to(0)}>
    <Icon name={icons.arrow_left}/>"Stop following"
  </button>
  <ol class="crumbs">
    for at, bundle in trail.bundles key bundle.route {
      <li>
        <button
          class="small ghost"
          aria-current={at == trail.bundles.size - 1}
          on.click={focus.back_to(at + 1)}
        >
          {crumb(bundle)}
        </button>
      </li>
    }
  </ol>
}

fn crumb(bundle: Bundle) -> Text {
  to = pile_name(store.contest, bundle.route.to)
  sender = bundle.from else return "First choice {to}"
  "{store.contest.name_of(sender)} → {to}"
}
