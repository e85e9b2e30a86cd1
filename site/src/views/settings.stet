// How this contest's overvotes and skipped ranks are read.
import ../rules/marks { Overvotes, Settings, Skips }
import ../store

pub view SettingsPane() {
  <section class="sheet pane">
    <h2>"Reading the marks"</h2>
    <label>
      "An overvote"
      <select value={store.contest.settings.overvotes} on.change={set_overvotes(value)}>
        for choice in Overvotes.all { <option value={choice.name}>{choice.label}</option> }
      </select>
    </label>
    <label>
      "Skipped ranks"
      <select value={store.contest.settings.skips} on.change={set_skips(value)}>
        for choice in Skips.all { <option value={choice.name}>{choice.label}</option> }
      </select>
    </label>
  </section>
}

// Each keeps the other setting as it's saved now, since another tab may have just changed that.
fn set_overvotes(overvotes: Overvotes) {
  store.change(it => it.set_settings(Settings { ..it.settings, overvotes }))
}

fn set_skips(skips: Skips) {
  store.change(it => it.set_settings(Settings { ..it.settings, skips }))
}
