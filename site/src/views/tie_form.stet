// Asks for a decision on the tie that has paused the count. Nobody is chosen to begin with, since
// a default would be list order by another name.
import icons { Icon }
import unicode
import widgets/toasts
import ../rules/ballots { Id }
import ../rules/first_choices { settle_ties }
import ../rules/outcome { Decision, Tie }
import ../store
import ../story/ties { recorded_report, settled_report }

pub view TieForm(tie: Tie) {
  var chosen: Id? = none
  var reason = ""
  var problem = ""

  fn submit() {
    loser = @chosen else {
      @problem = "Choose who is eliminated."
      return
    }

    record(loser, unicode.trim(@reason))
  }

  fn draw_lots() { record(tie.draw_lots(), "Lots drawn at random by this page") }

  fn record(eliminated: Id, why: Str) {
    decision = Decision { tie, eliminated, reason: why, recorded_at: Clock.now() }
    store.change(it => it.record(decision)) catch refusal {
      // What's still to be filled in is said on the form, as a missing choice is.
      if refusal == :no_reason {
        @problem = refusal.message
      } else {
        toasts.show(refusal.message, kind: :error)
      }

      return
    }

    toasts.show(recorded_report(store.contest, decision))
  }

  <form class="sheet" aria-label="Decide the tie" on.submit={submit()} on.input={@problem = ""}>
    // The arrows move among these buttons, and mustn't also step through the rounds.
    <fieldset
      on.keydown.left={event.stop_propagation()}
      on.keydown.right={event.stop_propagation()}
    >
      <legend>"Who is eliminated in round {tie.round + 1}?"</legend>
      for id in tie.candidates {
        <label class="color-{id}">
          <input type="radio" name="loser" checked={@chosen == id} on.change={@chosen = id}/>
          {store.contest.name_of(id)}
        </label>
      }
    </fieldset>
    <div class="row">
      <input
        aria-label="How it was decided"
        placeholder="How it was decided, such as a coin toss"
        value={edit @reason}
      />
      <button class="primary">"Record decision"</button>
      <button type="button" data-tip="Picks one at random, and records that" on.click={draw_lots()}>
        <Icon name={icons.dices}/>"Draw lots"
      </button>
      <button
        type="button"
        data-tip="Eliminates whoever had the fewest votes in round 1, here and at later ties"
        on.click={settle_by_first_choices(tie)}
      >
        "Settle by first choices"
      </button>
    </div>
    if @problem != "" { <p class="danger" role="alert">{@problem}</p> }
  </form>
}

fn settle_by_first_choices(tie: Tie) {
  now = Clock.now()
  settled = store.change(it => settle_ties(edit it, tie, now)) catch refusal {
    toasts.show(refusal.message, kind: :error)
    return
  }

  count = store.count else panic("a contest that had a tie has a count")
  report = settled_report(store.contest, count, settled)
  if count.open_tie() is none {
    toasts.show(report)
  } else {
    toasts.show(report, kind: :warning, duration: 10s)
  }
}
