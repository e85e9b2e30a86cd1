// A ballot paper to mark, and then add as many times as it was cast.
import extra/sortable { Sortable }
import ../rules/ballots { Id, StackSize }
import ../rules/contest { Candidate }
import ../rules/marks { ranked }
import ../store
import ../story/words { counted, marks_text }

pub view BallotPaper() {
  var picked = List<Id>()
  var size: StackSize? = 1
  var problem = ""
  var receipt = ""
  live ranking = @picked.filter(id => store.contest.has(id))

  // A removed candidate's Id can go to a new one, who mustn't inherit their mark.
  task forget_removed {
    restart on @ranking

    @picked = @ranking
  }

  fn toggle(id: Id) {
    if @picked.has(id) { @picked.retain(other => other != id) } else { @picked.push(id) }
    (@problem, @receipt) = ("", "")
  }

  fn add(ranking: List<Id>) {
    ballots = @size else {
      @problem = "Say how many ballots are marked this way."
      return
    }

    store.change(it => it.add_ballots(ranked(ranking), ballots)) catch refusal {
      @problem = refusal.message
      return
    }

    @receipt = "Added {counted(ballots, "ballot")}: {marks_text(store.contest, ranked(ranking))}"
    (@picked, @size, @problem) = ([], 1, "")
  }

  <form class="sheet pane" aria-label="Ballot paper" on.submit={add(@ranking)}>
    <h2>"Mark a ballot"</h2>
    if store.contest.candidates.is_empty() {
      <p class="muted">"Add some candidates, and their ballot paper will appear here."</p>
    } else {
      <p class="muted">"Pick candidates in order of preference, as many as the voter ranked."</p>
      <div class="paper">
        for candidate in store.contest.candidates {
          <Line
            candidate={candidate}
            rank={@ranking.find(candidate.id)}
            on.click={toggle(candidate.id)}
          />
        }
      </div>
      if @ranking.size > 1 {
        <Sortable
          class="order"
          items={@ranking}
          id={id => id}
          name={id => store.contest.name_of(id)}
          label="Order of choices"
          flow={:across}
          on.move={value.apply(edit @picked, id => id)}
        >
          view row(id) { {store.contest.name_of(id)} }
        </Sortable>
      }
      <label>"Ballots marked this way" <input inputmode="numeric" value={edit @size}/></label>
      <div class="row">
        <button class="primary" disabled={@ranking.is_empty()}>"Add ballots"</button>
        <button type="button" class="ghost" disabled={not @ranking.is_empty()} on.click={add([])}>
          "Add as blank"
        </button>
      </div>
    }
    if @problem != "" { <p class="danger" role="alert">{@problem}</p> }
    <p class="receipt muted" role="status">{@receipt}</p>
  </form>
}

view Line(candidate: Candidate, rank: Int?, on.click) {
  <button
    type="button"
    class="plain line color-{candidate.id}"
    aria-label="Rank {candidate.name}"
    aria-pressed={rank is not none}
    on.click={on.click()}
  >
    <span>{candidate.name}</span>
    <span class="box">
      if rank is some(at) { "{at + 1}" }
    </span>
  </button>
}
