import ../rules/ballots { Stack }
import ../rules/bundles { Fate, fates }
import ../rules/count { Count }
import ../store

// A ballot's choices in order, each marked with what became of it in the count.
pub view Ranking(count: Count, stack: Stack) {
  live outcomes = fates(count, stack)

  <ol class="ranking">
    for rank, id in stack.ranking key id {
      fate = @outcomes[rank]
      <li class="color-{id} {fate.name}" data-tip={describe(fate)}>
        {store.contest.name_of(id)}
        if fate == :skipped { <small>" skipped"</small> }
      </li>
    }
    if not @outcomes.has(:final) { <li class="ran-out">"ran out"</li> }
  </ol>
}

table describe(fate: Fate) -> Str {
  :held    => "Counted here until this candidate went out"
  :skipped => "Already out when the ballot got this far"
  :final   => "Counted here in the last round"
  :unused  => "Never needed"
}
