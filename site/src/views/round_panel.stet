// Tells the story of one round, beside the chart.
import icons { Icon }
import ../focus
import ../rules/bundles { arrivals, departures }
import ../rules/count { Count }
import ../store
import ../story/rounds { round_story, round_title }
import ./bundle_list { BundleList }

pub view RoundPanel(count: Count, number: Size) {
  live round = count.rounds[number]

  <header>
    <p class="eyebrow">"Round {number + 1}"</p>
    <Stepper/>
  </header>
  <div aria-live="polite">
    <h2>{round_title(store.contest, @round)}</h2>
    <p class="story">{round_story(store.contest, @round)}</p>
  </div>
  if @round.outcome is :decided(decision) { <blockquote>{decision.reason}</blockquote> }
  if @round.outcome.eliminated() is some(loser) {
    leaving = departures(count, count.stacks, loser)
    if leaving.is_empty() {
      <p class="story">"There are no ballots to move."</p>
    } else {
      <h3 class="eyebrow">"Where those ballots go"</h3>
      <BundleList count={count} bundles={leaving} end={:receiver}/>
    }
  }
  if @round.outcome is :won(winner) {
    arrived = arrivals(count, count.stacks, :candidate(winner), number)
    <h3 class="eyebrow">"Where those votes came from"</h3>
    <BundleList count={count} bundles={arrived} end={:sender}/>
  }
  <dl class="ledger">
    <div><dt>"for candidates"</dt><dd>{@round.tally.in_play().with_commas()}</dd></div>
    <div><dt>"exhausted"</dt><dd>"+ {@round.tally.exhausted.with_commas()}"</dd></div>
    <div><dt>"valid ballots"</dt><dd>"= {count.valid_ballots().with_commas()}"</dd></div>
  </dl>
}

view Stepper() {
  <div class="stepper">
    <button class="small" disabled={focus.last_round == 0} on.click={focus.toggle_replay()}>
      if focus.is_replaying {
        <Icon name={icons.pause}/>"Pause"
      } else {
        <Icon name={icons.play}/>
        if focus.round == focus.last_round { "Replay" } else { "Play" }
      }
    </button>
    <button
      class="small icon"
      aria-label="Previous round"
      disabled={focus.round == 0}
      on.click={focus.show_round(focus.round - 1)}
    >
      <Icon name={icons.chevron_left}/>
    </button>
    <button
      class="small icon"
      aria-label="Next round"
      disabled={focus.round == focus.last_round}
      on.click={focus.show_round(focus.round + 1)}
    >
      <Icon name={icons.chevron_right}/>
    </button>
  </div>
}
