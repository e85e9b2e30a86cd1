// The screen for entering a contest.
import icons { Icon }
import ../focus
import ../store
import ../story/result { headline }
import ./ballot_paper { BallotPaper }
import ./candidates { Candidates }
import ./contest_file { FileButtons }
import ./paste_dialog { PasteButton }
import ./settings { SettingsPane }
import ./sheet_dialog { SheetButton }
import ./stack_table { StackTable }
import ./totals { Totals }
import ./warnings { WarningsAbove }

pub view Editor() {
  <Standing/>
  <WarningsAbove class="panes">
    <div class="setup"><Candidates/><SettingsPane/></div>
    // In another contest, the same Ids are other people, so the paper has to start afresh. A
    // contest has no id of its own, and its title stands in for one.
    <BallotPaper key={store.contest.title}/>
    <StackTable/>
  </WarningsAbove>
}

// The result as it stands, which follows every change.
view Standing() {
  <header>
    <div aria-live="polite">
      <Totals class="eyebrow"/>
      <h1>
        if store.count is some(count) {
          {headline(store.contest, count)}
        } else {
          "Nothing to count yet"
        }
      </h1>
    </div>
    <div class="row">
      <PasteButton/>
      <SheetButton/>
      <FileButtons/>
      <button disabled={store.count is none} on.click={focus.show(:count)}>
        "See the count"<Icon name={icons.arrow_right}/>
      </button>
    </div>
  </header>
}
