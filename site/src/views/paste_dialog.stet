// Adds many ballots at once, from lines of text.
import icons { Icon }
import widgets/dialog
import widgets/toasts
import ../rules/ballot_text { add_lines }
import ../rules/marks { ranked }
import ../store
import ../story/words { counted, marks_text }

// The text outlasts the dialog, so that someone can close it to add a missing candidate.
var draft = ""

pub view PasteButton() {
  var is_open = false

  <button disabled={store.contest.candidates.is_empty()} on.click={@is_open = true}>
    <Icon name={icons.clipboard_paste}/>"Paste ballots"
  </button>
  if @is_open { <PasteDialog on.close={@is_open = false}/> }
}

view PasteDialog(on.close) {
  var problem = ""
  live sample =
    marks_text(store.contest, ranked(store.contest.candidates.first_items(2).map(it => it.id)))

  fn submit(text: Str) {
    added = store.change(it => add_lines(edit it, text)) catch bad {
      @problem = "Line {bad.number}: {bad.message} Nothing was added."
      return
    }

    @draft = ""
    toasts.show("Added {counted(added, "ballot")}.")
    on.close()
  }

  <dialog.Dialog aria-label="Paste ballots" on.close={on.close()}>
    <form on.submit={submit(@draft)}>
      <h2>"Paste ballots"</h2>
      <label>
        "One ranking on each line"
        <textarea
          rows="8"
          spellcheck="false"
          placeholder="120: {@sample}"
          autofocus
          value={edit @draft}
          on.input={@problem = ""}
        ></textarea>
      </label>
      <p class="muted">
        "Write the number of ballots, a colon, and the choices with “>” between them. One word of a "
        "name is enough. A line with no number is one ballot, and a line such as “4:” is blank ones. "
        "A choice can also be “overvote”, “skipped” or “undervote”."
      </p>
      if @problem != "" { <p class="danger" role="alert">{@problem}</p> }
      <footer>
        <button type="button" on.click={on.close()}>"Cancel"</button>
        <button class="primary" disabled={@draft.is_blank()}>"Add these ballots"</button>
      </footer>
    </form>
  </dialog.Dialog>
}
