// The screen for entering a contest.
import icons { Icon }
import ../focus
import ../store
import ../story/result { headline }
import ../story/words { counted }
import ./ballot_paper { BallotPaper }
import ./candidates { Candidates }
import ./contest_file { FileButtons }
import ./paste_dialog { PasteButton }
import ./stack_table { StackTable }

pub view Editor() {
  <Standing/>
  <div class="panes">
    <Candidates/>
    <BallotPaper key={store.contest.title}/>
    <StackTable/>
  </div>
}

// The result as it stands, which follows every change.
view Standing() {
  live valid = store.count?.valid_ballots() else 0
  live blank = store.contest.blank_ballots()

  <header>
    <div aria-live="polite">
      <p class="eyebrow" id="totals">
        {counted(@valid, "valid ballot")}
        if @blank > 0 { ", and {@blank.with_commas()} blank set aside" }
      </p>
      <h1>
        if store.count is some(count) {
          {headline(store.contest, count)}
        } else {
          "Nothing to count yet"
        }
      </h1>
    </div>
    <div class="row">
      <PasteButton/>
      <FileButtons/>
      <button disabled={store.count is none} on.click={focus.show(:count)}>
        "See the count"<Icon name={icons.arrow_right}/>
      </button>
    </div>
  </header>
}
