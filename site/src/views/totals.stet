import ../store
import ../story/words { counted }

// Accounts for every ballot that was entered.
pub view Totals(...p) {
  live aside = [(store.blank_ballots, "blank"), (store.spoiled_ballots, "spoiled")]
    .filter(((ballots, _)) => ballots > 0)
    .map(((ballots, kind)) => "{ballots.with_commas()} {kind}")

  <p id="totals" ...>
    {counted(store.count?.valid_ballots() else 0, "valid ballot")}
    if not @aside.is_empty() { ", and {@aside.join(" and ")} set aside" }
  </p>
}
