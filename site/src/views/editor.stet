// The screen for entering a contest.
import icons { Icon }
import ../focus
import ../store
import ../story/result { headline }
import ./ballot_paper { BallotPaper }
import ./candidates { Candidates }
import ./contest_file { FileButtons }
import ./paste_dialog { PasteButton }
import ./settings { SettingsPane }
import ./sheet_dialog { SheetButton }
import ./stack_table { StackTable }
import ./totals { Totals }
import ./warnings { Warning, Warnings }

pub view Editor() {
  var held = List<Warning>()

  // A press enters the field that it leaves. A warning that came or went then would move the panes,
  // and the click would miss. The time is for a press with no release, as on a select.
  action hold_warnings() {
    restart if running

    @held = warnings.current
    await sleep(1s)
  }

  <Standing/>
  <Warnings shown={if hold_warnings.running { @held } else { warnings.current }}/>
  <div class="panes" on.mousedown={hold_warnings()} on.mouseup={hold_warnings.stop()}>
    <div class="setup"><Candidates/><SettingsPane/></div>
    <BallotPaper key={store.contest.title}/>
    <StackTable/>
  </div>
}

// The result as it stands, which follows every change.
view Standing() {
  <header>
    <div aria-live="polite">
      <Totals class="eyebrow"/>
      <h1>
        if store.count is some(count) {
          {headline(store.contest, count)}
        } else {
          "Nothing to count yet"
        }
      </h1>
    </div>
    <div class="row">
      <PasteButton/>
      <SheetButton/>
      <FileButtons/>
      <button disabled={store.count is none} on.click={focus.show(:count)}>
        "See the count"<Icon name={icons.arrow_right}/>
      </button>
    </div>
  </header>
}
