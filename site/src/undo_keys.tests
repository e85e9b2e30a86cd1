// A browser has an Undo of its own for typing, and these tests press its keys in Chromium.
import random
import test_tabs { BrowserTab, css, open_tab }
import ./steps { headline, paste, piles, saved_in, start_contest }

with test_tabs

fn open_ann_and_bo() -> BrowserTab {
  tab = open_tab("/")

  // Asking about layout moves the test to Chromium.
  _ = tab.bounding_box(css("html"))
  start_contest(tab, ["Ann", "Bo"])
  paste(tab, "10: Ann\n20: Bo")
  tab
}

// Selects what's in a field, types over it a key at a time, and presses Enter.
fn type_over(tab: BrowserTab, field: Str, keys: [Text]) {
  tab.press_in(field, "ctrl+a")
  for key in keys { tab.press(key) }
  tab.press("enter")
}

// Leaves the focus in the ballot paper's field.
fn add_one_for(tab: BrowserTab, name: Str) {
  tab.click("Rank {name}")
  tab.click("Ballots marked this way")
  tab.press("enter")
}

test "Ctrl+Z makes up no ballots, wherever the focus is" {
  (place, left) =
    each(("Ballots marked this way", 13), ("Ballots marked Ann", 13), ("Download", 12))
  tab = open_ann_and_bo()
  type_over(tab, "Ballots marked Ann", ["backspace", "1", "2"])
  add_one_for(tab, "Ann")
  expect tab.value("Ballots marked Ann") == "13"

  tab.click(place)
  tab.press("ctrl+z")
  tab.click("See the count")
  expect piles(tab) == ["20 Bo", "{left} Ann"]
  tab.reload()
  expect piles(tab) == ["20 Bo", "{left} Ann"] and headline(tab) == "Bo won on first choices alone"
}

test "Ctrl+Z in a field doesn't take back an earlier correction" {
  tab = open_ann_and_bo()
  type_over(tab, "Ballots marked Ann", ["3", "0"])
  add_one_for(tab, "Bo")
  tab.press("ctrl+z")
  tab.click("See the count")
  expect piles(tab) == ["30 Ann", "21 Bo"]
}

test "Ctrl+Z in a field doesn't take back an earlier title" {
  tab = open_ann_and_bo()
  type_over(tab, "Contest", ["f", "e", "r", "r", "y"])
  add_one_for(tab, "Bo")
  tab.press("ctrl+z")
  tab.click("See the count")
  expect tab.is_visible("ferry") and piles(tab) == ["21 Bo", "10 Ann"]
}

const fields: List<Text> = [
  "Contest",
  "Ballots marked Bo",
  "Ballots marked this way",
  "New candidate",
  "Find a candidate",
]

// Each of these makes one change to the contest.
type Entry = title | name | correction | ballots | candidate

fn Entry.type_in(self, tab: BrowserTab, digit: Int) {
  keys: List<Text> = ["backspace", "3", "{digit}"]
  match self {
    :title => type_over(tab, "Contest", keys)
    :name => type_over(tab, css(".pane li.color-0 input"), ["backspace", "n", "{digit}"])
    :correction => type_over(tab, "Ballots marked Bo", ["backspace", "{digit}", "0", "0"])
    :ballots => {
      tab.click("Rank Bo")
      type_over(tab, "Ballots marked this way", keys)
    }
    :candidate => type_over(tab, "New candidate", keys)
  }
}

type Place = same_field | any_field | button | field_in_dialog | button_in_dialog

// A field's text is saved when the focus leaves it, so this then visits each of them.
fn press_at(tab: BrowserTab, place: Place, field: Str, key: Str) {
  match place {
    :same_field => tab.press(key)
    :any_field => tab.press_in(field, key)
    :button => tab.press_in("Download", key)
    :field_in_dialog | :button_in_dialog => {
      tab.click("Paste ballots")
      tab.press_in(if place == :field_in_dialog { css("textarea") } else { "Cancel" }, key)
      tab.press("escape")
    }
  }

  for other in fields + [css(".pane li.color-0 input")] { tab.focus(other) }
}

fn typed(tab: BrowserTab) -> List<Text> { fields.map(field => tab.value(field)) }

test "whatever was entered, Undo and Redo step through those entries or do nothing" {
  set_time_limit(2m)
  var rng = random.new(each(0..6))
  tab = open_ann_and_bo()
  var versions: List<(Text, List<Text>)> = [(saved_in(tab), typed(tab))]
  for digit in 1..=8 {
    Entry.all[rng.below(5)].type_in(tab, digit)
    versions.push((saved_in(tab), typed(tab)))
    var at = versions.size - 1
    for press in 0..3 {
      place = if press == 0 { Place.same_field } else { Place.all[rng.below(5)] }
      key = ["ctrl+z", "ctrl+z", "ctrl+shift+z", "ctrl+y"][rng.below(4)]
      press_at(tab, place, fields[rng.below(fields.size)], key)
      if place == :button and key == "ctrl+z" and at > 0 { at -= 1 }
      if place == :button and key == "ctrl+shift+z" and at < versions.size - 1 { at += 1 }
      expect (saved_in(tab), typed(tab)) == versions[at]
    }

    versions.truncate(at + 1)
  }
}

test "text that's waiting in a dialog can be taken back and restored" {
  tab = open_ann_and_bo()
  tab.click(each("Paste ballots", "Import a sheet"))
  for (key, text) in [("7", "7"), ("ctrl+z", ""), ("ctrl+shift+z", "7")] {
    tab.press(key)
    expect tab.value(css("textarea")) == text
  }
}
