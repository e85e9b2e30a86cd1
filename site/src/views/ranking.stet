import ../rules/ballots { Id, Stack }
import ../rules/bundles { Fate, fates }
import ../rules/count { Count }
import ../store

live is_paused = store.count?.open_tie() is not none

// A ballot's choices in order, each marked with what became of it in the count.
pub view Ranking(count: Count, stack: Stack) {
  live outcomes = fates(count, stack)

  <ol class="ranking">
    for rank, id in stack.ranking key id {
      <Choice id={id} name={store.contest.name_of(id)} fate={@outcomes[rank]}/>
    }
    if not @outcomes.has(:final) { <li class="ran-out">"ran out"</li> }
  </ol>
}

// Says what each mark means, since the keyboard can't reach the tooltips.
pub view RankingKey() {
  <dl class="key">
    for fate in Fate.all {
      <dt><ol class="ranking"><Choice id={0} name="Name" fate={fate}/></ol></dt>
      <dd>{describe(fate, @is_paused)}</dd>
    }
  </dl>
}

view Choice(id: Id, name: Str, fate: Fate) {
  <li class="color-{id} {fate.name}" data-tip={describe(fate, @is_paused)}>
    {name}
    if fate == :skipped { <small>" skipped"</small> }
  </li>
}

table describe(fate: Fate, is_paused: Bool) -> Str {
  :held    | _     => "Counted here until this candidate went out"
  :skipped | _     => "Already out when the ballot got this far"
  :final   | false => "Counted here in the last round"
  :final   | true  => "Counted here at the pause"
  :unused  | false => "Never needed"
  :unused  | true  => "Not needed so far"
}
