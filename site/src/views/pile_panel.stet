// The story of the centered pile, and its size in each round.
import ../rules/ballots { Pile }
import ../rules/count { Count }
import ../store
import ../story/piles { pile_story }
import ../story/words { pile_name, place }
import ./colors { pile_color }

pub view PilePanel(count: Count, pile: Pile) {
  live tallies = count.rounds[..count.last_round_of(pile) + 1].map(round => round.tally)

  // The majority only falls from round to round, and a pile only grows.
  live longest = max(@tallies[0].majority(), @tallies[@tallies.size - 1].size_of(pile))

  <div aria-live="polite">
    <p class="eyebrow">"In the center"</p>
    <h2>{pile_name(store.contest, pile)}</h2>
    <p class="story">{pile_story(store.contest, count, pile)}</p>
  </div>
  <h3 class="eyebrow">"Round by round"</h3>
  <ol class="history color-{pile_color(pile)}">
    for round, tally in @tallies key round {
      <li>
        <span>
          "Round {round + 1}" if pile is :candidate(id) { <small>" {place(tally, id)}"</small> }
        </span>
        <b>{tally.size_of(pile).with_commas()}</b>
        <div class="track">
          <div class="fill" style.width="{share(tally.size_of(pile), @longest)}%"></div>
          if pile != :exhausted {
            <div class="goal" style.left="{share(tally.majority(), @longest)}%"></div>
          }
        </div>
      </li>
    }
  </ol>
  if pile != :exhausted {
    <small>"Each tick marks the number of votes that it took to win."</small>
  }
}

fn share(part: Int, whole: Int) -> F64 { 100.0 * F64(part) / F64(whole) }
