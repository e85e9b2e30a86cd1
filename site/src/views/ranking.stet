import ../rules/ballots { Stack }
import ../rules/bundles { Fate, fates }
import ../rules/count { Count }
import ../store

// A ballot's choices in order, each marked with what became of it in the count.
pub view Ranking(count: Count, stack: Stack) {
  live outcomes = fates(count, stack)

  <ol class="ranking">
    for rank, id in stack.ranking key id {
      fate = @outcomes[rank]
      <li class="color-{id} {fate.name}" data-tip={describe(fate, count.winner() is none)}>
        {store.contest.name_of(id)}
        if fate == :skipped { <small>" skipped"</small> }
      </li>
    }
    if not @outcomes.has(:final) { <li class="ran-out">"ran out"</li> }
  </ol>
}

table describe(fate: Fate, is_paused: Bool) -> Str {
  :held    | _     => "Counted here until this candidate went out"
  :skipped | _     => "Already out when the ballot got this far"
  :final   | false => "Counted here in the last round"
  :final   | true  => "Counted here at the pause"
  :unused  | false => "Never needed"
  :unused  | true  => "Not needed so far"
}
