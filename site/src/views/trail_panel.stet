// Says where the followed ballots finished, and how they were marked.
import ../rules/ballots { Pile, total }
import ../rules/count { Count }
import ../rules/tally { Tally }
import ../rules/trail { Trail }
import ../store
import ../story/words { bundle_name, counted, percent, pile_name, reason_name, reasons_in }
import ./colors { pile_color }
import ./ranking { Ranking }

// A real contest's bundle can be marked in hundreds of ways.
const usual_rankings = 6

pub view TrailPanel(count: Count, trail: Trail) {
  var shows_all = false
  live size = total(trail.stacks)
  live finish = Tally.of(trail.stacks, count.rounds[count.last_round()].tally.standing)
  live stacks = trail.stacks.sorted_by(stack => -stack.ballots)

  <div aria-live="polite">
    <p class="eyebrow">"Following"</p>
    <h2>{bundle_name(store.contest, trail.bundles[trail.bundles.size - 1])}</h2>
    if trail.bundles.size > 1 {
      <p class="story">
        "Out of the {bundle_name(store.contest, trail.bundles[trail.bundles.size - 2])}."
      </p>
    }
  </div>
  <h3 class="eyebrow">
    if count.winner() is none { "Where they are at the pause" } else { "Where they finished" }
  </h3>
  <ul class="finishes">
    for pile in @finish.piles().sorted_by(pile => -@finish.size_of(pile)) key pile {
      if pile == :exhausted {
        for reason in reasons_in(@finish) key reason {
          <Finish
            pile={pile}
            name={reason_name(reason)}
            ballots={@finish.reasons.size_of(reason)}
            whole={@size}
          />
        }
      } else if @finish.size_of(pile) > 0 {
        <Finish
          pile={pile}
          name={pile_name(store.contest, pile)}
          ballots={@finish.size_of(pile)}
          whole={@size}
        />
      }
    }
  </ul>
  <h3 class="eyebrow">"How they were marked"</h3>
  <ul class="marked">
    for stack in @stacks.first_items(if @shows_all { @stacks.size } else { usual_rankings })
        key stack.marks {
      <li><Ranking stack={stack}/><b>{stack.ballots.with_commas()}</b></li>
    }
  </ul>
  if not @shows_all and @stacks.size > usual_rankings {
    <button class="small" on.click={@shows_all = true}>
      "Show {counted(@stacks.size - usual_rankings, "more ranking")}"
    </button>
  }
}

view Finish(pile: Pile, name: Str, ballots: Int, whole: Int) {
  <li class="color-{pile_color(pile)}">
    <span class="dot"></span>
    <span>{name}</span>
    <small>{percent(ballots, whole)}</small>
    <b>{ballots.with_commas()}</b>
  </li>
}
