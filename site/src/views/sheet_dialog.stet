// Adds the ballots in a spreadsheet, from a CSV file or from pasted rows.
import browser
import icons { Icon }
import uploads
import widgets/dialog
import widgets/toasts
import ../rules/marks { max_ranks }
import ../rules/sheet { BadSheet, NewNames, Sheet, add_sheet }
import ../store
import ../story/lists { listed }
import ../story/words { counted }

// The rows outlast the dialog, so that someone can close it to rename a candidate.
var draft = ""

// A browser takes far longer to lay out 100,000 rows in a field than the page takes to import them.
const most_bytes_shown = 200_000

pub view SheetButton() {
  var is_open = false

  <button on.click={@is_open = true}><Icon name={icons.sheet}/>"Import a sheet"</button>
  if @is_open { <SheetDialog on.close={@is_open = false}/> }
}

view SheetDialog(on.close) {
  var problem = ""

  // With no file, it imports the pasted rows.
  action submit(file: File?) {
    skip if running

    @problem = ""
    was_added = await import_from(file) catch bad {
      @problem = "{bad.message} Nothing was added."
      return
    }

    if not was_added { return }
    if file is none { @draft = "" }
    await on.close()
  }

  <dialog.Dialog aria-label="Import a sheet" on.close={on.close()}>
    <form on.submit={submit(none)}>
      <h2>"Import a sheet"</h2>
      <p class="muted">
        "The first row names the columns “Rank 1” up to at most “Rank {max_ranks}”, and perhaps "
        "“Count”. A rank holds a name, “overvote”, or a skip: nothing, “skipped” or “undervote”."
      </p>
      <div class="row">
        <uploads.FileButton
          accept=".csv,text/csv"
          multiple={false}
          on.files={for file in value { submit(file) }}
        >
          <Icon name={icons.folder_open}/>"Choose a CSV file"
        </uploads.FileButton>
      </div>
      <PastedRows on.edit={@problem = ""}/>
      if @problem != "" { <p class="danger" role="alert">{@problem}</p> }
      <footer>
        <button type="button" on.click={on.close()}>"Close"</button>
        <button class="primary" disabled={@draft.is_blank()}>"Import these rows"</button>
      </footer>
    </form>
  </dialog.Dialog>
}

view PastedRows(on.edit) {
  fn set(text: Str) {
    @draft = text
    on.edit()
  }

  if @draft.size > most_bytes_shown {
    <p class="row" id="pasted" tabindex="-1" autofocus>
      "Pasted {counted(@draft.lines().size, "line")}, which is too much to show."
      <button type="button" class="small" on.click={set("")}>"Clear"</button>
    </p>
  } else {
    <label>
      "Or paste a spreadsheet's rows"
      <textarea
        rows="8"
        wrap="off"
        spellcheck="false"
        autofocus
        value={edit @draft}
        on.input={on.edit()}
        on.paste={
          if @draft.is_blank() and event.text.size > most_bytes_shown {
            event.prevent_default()
            set(event.text)
          }
        }
      ></textarea>
    </label>
  }
}

// Returns false if staff didn't agree to the new names.
fn import_from(file: File?) -> Bool fails BadSheet {
  sheet = if file is some(chosen) { await read_file(chosen) } else { Sheet.from_paste(@draft) }

  // Another tab may change the candidates while staff are being asked, and they're then asked
  // again.
  var answered = List<Text>()
  loop {
    agreed = copy answered
    answered = {
      report(sheet, store.change(it => add_sheet(edit it, sheet, agreed)))
      return true
    } catch NewNames(found) {
      found.names
    }

    if not await ask_about(answered) { return false }
  }
}

// An ignored column may be a misnamed Count or rank, so a message that names one stays.
fn report(sheet: Sheet, added: Int) {
  var message = "Added {counted(added, "ballot")}."
  if sheet.ignored.is_empty() {
    toasts.show(message)
    return
  }

  if not sheet.has_count {
    message.add(" There's no Count column, so each row was taken as one ballot.")
  }

  columns = sheet.ignored.map(column => match column {
    :named(name) => "“{name}”"
    :nameless(number) => "column {number} (no name)"
  })

  message.add(" Ignored column{if columns.size == 1 { "" } else { "s" }}: {listed(columns)}.")
  toasts.show(message, kind: :warning, duration: 0s)
}

fn read_file(file: File) -> Sheet {
  text = await Files.read_text(file)
    else fail BadSheet { message: "That file can't be read as text. Save it as “CSV UTF-8”." }
  Sheet.from_csv(text)
}

fn ask_about(names: [Text]) -> Bool {
  await dialog.confirm(
    "Add {counted(names.size, "new candidate")}?",
    detail: "Nobody who is running fits {listed(names.map(name => "“{name}”"))}.",
    accept: "Add and import",
  )
}
