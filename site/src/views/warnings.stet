// Warnings about the decisions by first choices that today's figures no longer bear out.
import ../rules/first_choices { outdated_decisions }
import ../rules/outcome { Tie }
import ../store
import ../story/ties { outdated_warning }

pub data Warning { key tie: Tie, text: Text }

pub live current: List<Warning> = if store.count is some(count) {
  outdated_decisions(count)
    .map(it => Warning { tie: it.tie, text: outdated_warning(store.contest, count, it) })
} else {
  []
}

pub view Warnings(shown: [Warning], role: Literal = "alert") {
  for warning in shown { <p class="alert warning" role={role}>{warning.text}</p> }
}
