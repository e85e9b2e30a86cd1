import browser
import widgets/dialog
import widgets/shortcuts
import widgets/tabs
import widgets/toasts
import widgets/tooltips
import ./commands
import ./focus
import ./store
import ./views/editor { Editor }
import ./views/explorer { Explorer }
import ./views/help { Help }
import ./views/masthead { Masthead }
import ./views/totals { Totals }

view Page() {
  var listener = shortcuts.Listener()

  fn press(key: KeyEvent) {
    if @listener.press(key, commands.available) is some(action) { commands.run(action) }
  }

  <div class="page" on.keydown={press(event)} on.beforeinput={limit_browser_undo(event.handle)}>
    <Masthead/>
    <main>
      if store.is_unreadable {
        <p class="alert warning" role="alert">
          "The contest that was saved in this browser couldn't be read, so this is an example."
        </p>
      }
      if store.flaw is some(flaw) {
        <p class="alert warning" role="alert">"This contest needs correcting. {flaw.message}"</p>
      }
      <tabs.Panel id="screens">
        match focus.screen {
          :count => if store.count is some(count) { <Explorer count={count}/> } else { <NoCount/> }
          :ballots => <Editor/>
        }
      </tabs.Panel>
    </main>
    if commands.shows_help { <Help/> }
    <dialog.ConfirmDialog/>
    <toasts.ToastList/>
    <tooltips.Tooltips/>
  </div>
}

// A browser keeps one history of typing for the whole page. Wherever the focus is, its own Undo and
// Redo would replay that in a field whose text has since been entered or replaced. So they're left
// only to the text that's waiting in a dialog, whose field goes when it's entered.
fn limit_browser_undo(handle: EventHandle) {
  input = browser.event_of(handle)?.as<InputEvent>() else return
  if input.input_type is not "historyUndo" | "historyRedo" { return }
  if input.target?.as<Element>()?.closest("dialog") is none { input.prevent_default() }
}

view NoCount() {
  <div class="empty">
    <h1>"Nothing to count yet"</h1>
    if not store.contest.ballots.is_empty() { <Totals/> }
    <p>"Name the candidates and mark some ballots, or open an example from the Contests menu."</p>
    <button class="primary" on.click={focus.show(:ballots)}>"Start entering"</button>
  </div>
}
