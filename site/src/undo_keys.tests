// A browser has an Undo of its own for typing, and these tests press its keys in Chromium.
import test_tabs { BrowserTab, css, open_tab }
import ./steps { headline, paste, start_contest }

with test_tabs

fn open_ann_and_bo() -> BrowserTab {
  tab = open_tab("/")

  // Asking about layout moves the test to Chromium.
  _ = tab.bounding_box(css("html"))
  start_contest(tab, ["Ann", "Bo"])
  paste(tab, "10: Ann\n20: Bo")
  tab
}

// Selects what's in a field, types over it a key at a time, and presses Enter.
fn type_over(tab: BrowserTab, field: Str, keys: [Text]) {
  tab.press_in(field, "ctrl+a")
  for key in keys { tab.press(key) }
  tab.press("enter")
}

// Leaves the focus in the ballot paper's field.
fn add_one_for(tab: BrowserTab, name: Str) {
  tab.click("Rank {name}")
  tab.click("Ballots marked this way")
  tab.press("enter")
}

fn piles(tab: BrowserTab) -> List<Text> { tab.texts(css(".pile-label")) }

test "Ctrl+Z makes up no ballots, wherever the focus is" {
  (place, left) =
    each(("Ballots marked this way", 13), ("Ballots marked Ann", 13), ("Download", 12))
  tab = open_ann_and_bo()
  type_over(tab, "Ballots marked Ann", ["backspace", "1", "2"])
  add_one_for(tab, "Ann")
  expect tab.value("Ballots marked Ann") == "13"

  tab.click(place)
  tab.press("ctrl+z")
  tab.click("See the count")
  expect piles(tab) == ["20 Bo", "{left} Ann"]
  tab.reload()
  expect piles(tab) == ["20 Bo", "{left} Ann"] and headline(tab) == "Bo won on first choices alone"
}

test "Ctrl+Z in a field doesn't take back an earlier correction" {
  tab = open_ann_and_bo()
  type_over(tab, "Ballots marked Ann", ["3", "0"])
  add_one_for(tab, "Bo")
  tab.press("ctrl+z")
  tab.click("See the count")
  expect piles(tab) == ["30 Ann", "21 Bo"]
}

test "Ctrl+Z in a field doesn't take back an earlier title" {
  tab = open_ann_and_bo()
  type_over(tab, "Contest", ["f", "e", "r", "r", "y"])
  add_one_for(tab, "Bo")
  tab.press("ctrl+z")
  tab.click("See the count")
  expect tab.is_visible("ferry") and piles(tab) == ["21 Bo", "10 Ann"]
}
