// Warnings about the decisions by first choices that today's figures no longer bear out.
import ../rules/first_choices { outdated_decisions }
import ../rules/outcome { Tie }
import ../store
import ../story/ties { outdated_warning }

pub data Warning { key tie: Tie, text: Text }

pub live current: List<Warning> = if store.count is some(count) {
  outdated_decisions(count)
    .map(it => Warning { tie: it.tie, text: outdated_warning(store.contest, count, it) })
} else {
  []
}

pub view Warnings(shown: [Warning], role: Literal = "alert") {
  for warning in shown { <p class="alert warning" role={role}>{warning.text}</p> }
}

// The warnings, above fields that can change them.
//
// Clicking out of a field enters its text as the mouse button goes down. If that added or removed a
// warning, everything below would move before the button came up, and the click would miss. So the
// warnings are held as they were until it comes up.
pub view WarningsAbove(children: view(), ...div) {
  var held = List<Warning>()

  action hold() {
    restart if running

    @held = @current

    // The page isn't always told that the button has come up, as when a select opens its list.
    await sleep(1s)
  }

  <Warnings shown={if hold.running { @held } else { @current }}/>
  <div on.mousedown={hold()} on.mouseup={hold.stop()} ...>children()</div>
}
