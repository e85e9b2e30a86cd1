// The strip above the drawing, which says what's in view and leads back out of it.
import icons { Icon }
import ../focus
import ../rules/ballots { Pile }
import ../rules/bundles { Bundle }
import ../rules/count { Count }
import ../rules/trail { Trail }
import ../store
import ../story/words { pile_name }
import ./colors { pile_color }

pub view CenterBar(count: Count) {
  live first = count.rounds[0].tally

  <button
    class="small ghost chip"
    aria-pressed={focus.centered is none}
    on.click={focus.center(none)}
  >
    "Whole count"
  </button>
  <span class="eyebrow">"or center"</span>
  for pile in @first.piles().sorted_by(pile => -@first.size_of(pile)) key pile {
    <Chip pile={pile}/>
  }
}

view Chip(pile: Pile) {
  <button
    class="small ghost chip color-{pile_color(pile)}"
    aria-pressed={focus.centered == pile}
    on.click={focus.center(pile)}
  >
    <span class="dot"></span>{pile_name(store.contest, pile)}
  </button>
}

pub view TrailBar(trail: Trail) {
  <button class="small" on.click={focus.back_to(0)}>
    <Icon name={icons.arrow_left}/>"Stop following"
  </button>
  <ol class="crumbs">
    for at, bundle in trail.bundles key bundle.route {
      <li>
        <button
          class="small ghost"
          aria-current={at == trail.bundles.size - 1}
          on.click={focus.back_to(at + 1)}
        >
          <Crumb bundle={bundle}/>
        </button>
      </li>
    }
  </ol>
}

view Crumb(bundle: Bundle) {
  <span>
    if bundle.from is some(sender) {
      <bdi class="end">{store.contest.name_of(sender)}</bdi>
      " → "
    } else {
      "First choice "
    }
    <bdi class="end">{pile_name(store.contest, bundle.route.to)}</bdi>
  </span>
}
