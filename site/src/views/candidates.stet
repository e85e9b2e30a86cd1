// The contest's title, and who is running.
import icons { Icon }
import ../rules/ballots { Id }
import ../store

pub view Candidates() {
  var new_name = ""
  var problem = ""

  fn set_title(title: Str) {
    @problem = ""
    store.change(it => it.set_title(title)) catch refusal { @problem = refusal.message }
  }

  fn add(name: Str) {
    store.change(it => it.add_candidate(name)) catch refusal {
      @problem = refusal.message
      return
    }

    (@new_name, @problem) = ("", "")
  }

  fn rename(id: Id, name: Str) {
    @problem = ""
    store.change(it => it.rename(id, name)) catch refusal { @problem = refusal.message }
  }

  fn remove(id: Id) {
    @problem = ""
    store.change(it => it.remove_candidate(id)) catch refusal { @problem = refusal.message }
  }

  <section class="sheet pane">
    <h2>"Candidates"</h2>
    <label>
      "Contest"
      <input value={store.contest.title} on.change={set_title(value)}/>
    </label>
    <ul tabindex="-1">
      for candidate in store.contest.candidates {
        <li class="color-{candidate.id}">
          <span class="dot"></span>
          <input
            aria-label="Name of {candidate.name}"
            value={Text(candidate.name)}
            on.change={rename(candidate.id, value)}
          />
          <button
            class="ghost icon"
            aria-label="Remove {candidate.name}"
            data-tip="Remove, and strike from every ballot"
            on.click={remove(candidate.id)}
          >
            <Icon name={icons.x}/>
          </button>
        </li>
      }
    </ul>
    <form on.submit={add(@new_name)}>
      <input aria-label="New candidate" placeholder="New candidate" value={edit @new_name}/>
      <button aria-label="Add candidate">"Add"</button>
    </form>
    if @problem != "" { <p class="danger" role="alert">{@problem}</p> }
  </section>
}
