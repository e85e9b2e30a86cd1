// The record of every decision on a tie.
import locale
import ../rules/outcome { Decision, Tie }
import ../store
import ../story/words { counted, names }
import ./warnings { Warnings }

pub view DecisionLog() {
  if store.contest.decisions.is_empty() { return }

  <section class="sheet log" tabindex="-1">
    <h2>"Decisions on ties"</h2>
    <ol class="list">
      for decision in store.contest.decisions key decision.tie { <Entry decision={decision}/> }
    </ol>
  </section>
}

view Entry(decision: Decision) {
  live tie = decision.tie
  live loser = store.contest.name_of(decision.eliminated)
  live applies =
    store.count is some(count) and count.rounds.any(it => it.outcome == :decided(decision))

  <li>
    <div>
      <p>
        <b>"Round {@tie.round + 1}: {@loser} eliminated."</b>
        " "
        <span class="reason">{decision.reason}</span>
      </p>
      <small>
        "{names(store.contest, @tie.candidates)} had {counted(@tie.votes, "vote")} each. "
        "Recorded {locale.date_time(decision.recorded_at)}."
        if not @applies { " The count no longer comes to this tie." }
      </small>
      <Warnings shown={warnings.current.filter(it => it.tie == @tie)} role="note"/>
    </div>
    if not @applies { <span class="badge warning">"No longer applies"</span> }
    <button
      class="small"
      aria-label="Withdraw the decision against {@loser} in round {@tie.round + 1}"
      on.click={withdraw(@tie)}
    >
      "Withdraw"
    </button>
  </li>
}

fn withdraw(tie: Tie) { store.change(it => it.withdraw_decision(tie)) }
