// The result in words, beside the sum that makes up the winner's total, or the tie that's in the
// way.
import widgets/toasts
import ../focus
import ../rules/ballots { Id }
import ../rules/bundles { arrivals }
import ../rules/count { Count }
import ../store
import ../story/result { explanation, headline }
import ./colors { bundle_color }
import ./tie_form { TieForm }
import ./totals { Totals }
import ./warnings { Warnings }

pub view Summary(count: Count) {
  live title = headline(store.contest, count)
  live text = explanation(store.contest, count)

  action copy_text() {
    skip if running

    was_copied = await Clipboard.write("{store.contest.title}: {@title}\n\n{@text}")
    toasts.show(
      if was_copied { "Copied the explanation." } else { "This browser wouldn't copy it." }
    )
  }

  <section class="summary">
    <div>
      <p class="eyebrow">{store.contest.title}</p>
      <h1>{@title}</h1>
      <Warnings shown={warnings.current}/>
      <p class="explanation">
        <span id="explanation">{@text}</span>
        " "
        <button class="link" aria-label="Copy the explanation" on.click={copy_text()}>
          "Copy"
        </button>
      </p>
      <Totals class="eyebrow totals"/>
    </div>
    if count.winner() is some(winner) { <Assembly count={count} winner={winner}/> }
    if count.open_tie() is some(tie) { <TieForm key={tie} tie={tie}/> }
  </section>
}

view Assembly(count: Count, winner: Id) {
  live parts = arrivals(count, count.stacks, :candidate(winner), count.last_round())
  live tally = count.rounds[count.last_round()].tally
  live votes = @tally.votes[winner]

  <div class="assembly">
    <h2 class="eyebrow">"How the winning total of {@votes.with_commas()} was assembled"</h2>
    <div class="bar">
      for bundle in @parts key bundle.route {
        <span class="color-{bundle_color(bundle)}" style.flex-grow={bundle.ballots}></span>
      }
      <div class="majority" style.width="{100.0 * F64(@tally.majority()) / F64(@votes)}%">
        "{@tally.majority().with_commas()} to win"
      </div>
    </div>
    <ol class="terms">
      for bundle in @parts key bundle.route {
        <li class="color-{bundle_color(bundle)}">
          <button
            class="plain"
            data-tip="Follow these ballots"
            on.click={focus.follow(bundle.route)}
          >
            <b>
              if bundle.from is not none { "+" } {bundle.ballots.with_commas()}
            </b>
            " "
            <small>
              if bundle.from is some(sender) {
                {store.contest.name_of(sender)}
              } else {
                "first choices"
              }
            </small>
          </button>
        </li>
      }
    </ol>
  </div>
}
