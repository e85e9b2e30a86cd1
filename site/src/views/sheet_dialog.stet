// Adds the ballots in a spreadsheet, from a CSV file or from pasted rows.
import browser
import icons { Icon }
import uploads
import widgets/dialog
import widgets/toasts
import ../rules/marks { max_ranks }
import ../rules/sheet { BadSheet, NewNames, Sheet, add_sheet }
import ../store
import ../story/sheets { import_report, new_names_question }
import ../story/words { counted }

// The rows outlast the dialog, so that someone can close it to rename a candidate.
var draft = ""

// A browser takes far longer to lay out 100,000 rows in a field than the page takes to import them.
const most_bytes_shown = 200_000

pub view SheetButton() {
  var is_open = false

  <button on.click={@is_open = true}><Icon name={icons.sheet}/>"Import a sheet"</button>
  if @is_open { <SheetDialog on.close={@is_open = false}/> }
}

view SheetDialog(on.close) {
  var problem = ""

  action submit(file: File?) {
    skip if running

    @problem = ""
    {
      sheet = await read_sheet(file)
      added = await add_if_agreed(sheet, []) else return
      announce(sheet, added)
    } catch bad {
      @problem = "{bad.message} Nothing was added."
      return
    }

    if file is none { @draft = "" }
    await on.close()
  }

  <dialog.Dialog aria-label="Import a sheet" on.close={on.close()}>
    <form on.submit={submit(none)}>
      <h2>"Import a sheet"</h2>
      <p class="muted">
        "The first row names the columns “Rank 1” up to at most “Rank {max_ranks}”, and perhaps "
        "“Count”. A rank holds a name, “overvote”, or a skip: nothing, “skipped” or “undervote”."
      </p>
      <div class="row">
        <uploads.FileButton
          accept=".csv,text/csv"
          multiple={false}
          on.files={for file in value { submit(file) }}
        >
          <Icon name={icons.folder_open}/>"Choose a CSV file"
        </uploads.FileButton>
      </div>
      <PastedRows on.edit={@problem = ""}/>
      if @problem != "" { <p class="danger" role="alert">{@problem}</p> }
      <footer>
        <button type="button" on.click={on.close()}>"Close"</button>
        <button class="primary" disabled={@draft.is_blank()}>"Import these rows"</button>
      </footer>
    </form>
  </dialog.Dialog>
}

view PastedRows(on.edit) {
  fn set(text: Str) {
    @draft = text
    on.edit()
  }

  if @draft.size > most_bytes_shown {
    <p class="row" id="pasted" tabindex="-1" autofocus>
      "Pasted {counted(@draft.lines().size, "line")}, which is too much to show."
      <button type="button" class="small" on.click={set("")}>"Clear"</button>
    </p>
  } else {
    <label>
      "Or paste a spreadsheet's rows"
      <textarea
        rows="8"
        wrap="off"
        spellcheck="false"
        autofocus
        value={edit @draft}
        on.input={on.edit()}
        on.paste={
          if @draft.is_blank() and event.text.size > most_bytes_shown {
            event.prevent_default()
            set(event.text)
          }
        }
      ></textarea>
    </label>
  }
}

// With no file, it reads the pasted rows.
fn read_sheet(file: File?) -> Sheet fails BadSheet {
  chosen = file else return Sheet.from_paste(@draft)
  text = await Files.read_text(chosen)
    else fail BadSheet { message: "That file can't be read as text. Save it as “CSV UTF-8”." }
  Sheet.from_csv(text)
}

// Returns how many ballots were added, or none if staff didn't agree to the new names. Another tab
// may change the candidates while staff are being asked, and they're then asked again.
fn add_if_agreed(sheet: Sheet, agreed: [Text]) -> Int? fails BadSheet {
  store.change(it => add_sheet(edit it, sheet, agreed)) catch NewNames(found) {
    if await ask_about(found.names) { await add_if_agreed(sheet, found.names) } else { none }
  }
}

fn ask_about(names: [Text]) -> Bool {
  (question, detail) = new_names_question(names)
  await dialog.confirm(question, detail: detail, accept: "Add and import")
}

// An ignored column may be a misnamed Count or rank, so a message that names one stays.
fn announce(sheet: Sheet, added: Int) {
  report = import_report(sheet, added)
  if sheet.ignored.is_empty() {
    toasts.show(report)
  } else {
    toasts.show(report, kind: :warning, duration: 0s)
  }
}
