import ../rules/ballots { Stack }
import ../rules/fates { ChoiceFate, MarkFate, choice_fates, mark_fates }
import ../rules/marks { Mark }
import ../store
import ../story/words { mark_name }
import ./colors { mark_color }

live is_paused = store.count?.open_tie() is not none

// A ballot's marks in order, each with what became of it. There's no count if no ballot is valid.
pub view Ranking(stack: Stack) {
  live outcomes =
    mark_fates(stack, if store.count is some(count) { choice_fates(count, stack) } else { [] })

  <ol class="ranking">
    for rank, mark in stack.marks key rank {
      <Choice mark={mark} name={mark_name(store.contest, mark)} fate={@outcomes[rank]}/>
    }
    if stack.is_spoiled() {
      <li class="spoiled">"spoiled, and set aside"</li>
    } else if not @outcomes.has(:choice(:final)) and not @outcomes.has(:stopped) {
      <li class="ran-out">"ran out"</li>
    }
  </ol>
}

// A mark that wasn't reached is shown just as an unused choice is, so the key has one line for
// both.
const fates_in_key: List<MarkFate> = ChoiceFate.all.map(fate => MarkFate.choice(fate))
  + [:passed_over, :stopped, :would_stop, :cut_off]

// Says what each mark means, since the keyboard can't reach the tooltips.
pub view RankingKey() {
  <dl class="key">
    for fate in fates_in_key key fate {
      (mark, name) = sample_for(fate)
      <dt><ol class="ranking"><Choice mark={mark} name={name} fate={fate}/></ol></dt>
      <dd>{describe(fate, @is_paused)}</dd>
    }
  </dl>
}

fn sample_for(fate: MarkFate) -> (Mark, Text) {
  is_name = fate is not :passed_over | :stopped | :would_stop
  if is_name { (:candidate(0), "Name") } else { (:overvote, "overvote") }
}

view Choice(mark: Mark, name: Str, fate: MarkFate) {
  <li class="color-{mark_color(mark)} {class_for(fate)}" data-tip={describe(fate, @is_paused)}>
    {name}
    if note_on(mark, fate) is some(note) { <small>" {note}"</small> }
  </li>
}

table class_for(fate: MarkFate) -> Literal {
  :choice(:held)                   => "held"
  :choice(:already_out)            => "skipped"
  :choice(:final)                  => "final"
  :choice(:unused) or :not_reached => "unused"
  :passed_over                     => "passed_over"
  :stopped                         => "stopped"
  :would_stop                      => "would_stop"
  :cut_off                         => "cut_off"
}

table note_on(mark: Mark, fate: MarkFate) -> Str? {
  _             | :choice(:already_out) => "skipped"
  :candidate(_) | :passed_over          => "repeated"
  _             | :passed_over          => "passed over"
  _             | :stopped              => "stopped here"
  _             | :would_stop           => "would stop here"
  _             | _                     => none
}

table describe(fate: MarkFate, is_paused: Bool) -> Str {
  :choice(:held)                   | _     => "Counted here until this candidate went out"
  :choice(:already_out)            | _     => "Already out when the ballot got this far"
  :choice(:final)                  | false => "Counted here in the last round"
  :choice(:final)                  | true  => "Counted here at the pause"
  :choice(:unused) or :not_reached | false => "Never needed"
  :choice(:unused) or :not_reached | true  => "Not needed so far"
  :passed_over                     | _     => "Passed over: an overvote, a skipped rank, or a repeated or removed name"
  :stopped                         | _     => "The ballot stopped here, at an overvote or a second skipped rank in a row"
  :would_stop                      | _     => "The ballot would stop here, if it got this far"
  :cut_off                         | _     => "Can't count, since it's after the stop"
}
