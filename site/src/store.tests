import test_tabs { BrowserTab, css, open_tab, wait }
import ./steps { cast, choose, enter, headline, overwrite, paste, saved_in, start_contest }

with test_tabs

test "a contest lasts through a reload" {
  tab = open_tab("/")
  choose(tab, "A crowded field")
  tab.reload()
  expect headline(tab) == "Cleo Park started third and won"
}

// A page test can't kill the browser, so this checks for the one area that outlasts that.
test "a contest is kept where a crash of the browser can't take it" {
  tab = open_tab("/")
  choose(tab, "A crowded field")
  expect saved_in(tab).contains("Millrace Ward")
}

test "a contest that an earlier version saved is carried on with" {
  old_tab = open_tab("/", browser: "old")
  start_contest(old_tab, ["Ann"])
  paste(old_tab, "3: Ann")

  tab = open_tab("/")
  tab.store(:local, "contest", saved_in(old_tab))
  tab.reload()
  tab.click("Enter ballots")
  paste(tab, "4: Ann")
  tab.reload()
  tab.click("Enter ballots")
  expect tab.texts(css("#totals")) == ["7 valid ballots"]
}

test "opening a contest can be undone and redone" {
  tab = open_tab("/")
  expect tab.is_disabled("Undo")
  choose(tab, "A crowded field")
  tab.click("Undo")
  expect headline(tab) == "Imani Okafor started second and won" and tab.is_disabled("Undo")
  tab.click("Redo")
  expect headline(tab) == "Cleo Park started third and won" and tab.is_disabled("Redo")
}

test "another tab's change shows, and can't be undone from here" {
  (here, there) = (open_tab("/"), open_tab("/"))
  choose(here, "A crowded field")
  here.click("Hana Roy")
  choose(there, "A win from second place")
  wait(1s)
  expect here.is_visible("Imani Okafor wins") and here.is_disabled("Undo")
}

test "a new count drops the bundle that was being followed" {
  tab = open_tab("/")
  tab.click("+1,786 Sofia Reyes")
  expect tab.is_visible("Stop following")
  choose(tab, "A crowded field")
  expect not tab.is_visible("Stop following") and tab.is_visible("Cleo Park wins")
}

test "a damaged save is reported" {
  tab = open_tab("/")
  tab.store(each(:unsent, :local), "contest", `{"title":"x","ballots":[[[3],1]]}`)
  tab.reload()
  expect tab.has_text(css(".alert"), "couldn't be read")
  choose(tab, "A crowded field")
  expect tab.count(css(".alert")) == 0
}

test "a save that the forms would refuse is kept, with a warning until it's corrected" {
  tab = open_tab("/")
  candidates = `[{"id":0,"name":"Ann"},{"id":1,"name":"ANN"}]`
  tab.store(
    :local,
    "contest",
    `{"title":"Old","ballots":[[[1],7]],"candidates":` + candidates + "}",
  )
  tab.reload()
  expect tab.texts(css(".alert"))
    == ["This contest needs correcting. Two candidates have the same name."]
  tab.click("Enter ballots")
  enter(tab, "Name of ANN", "Bo")
  expect tab.count(css(".alert")) == 0 and headline(tab) == "Bo won on first choices alone"
}

test "ballots that someone has entered aren't replaced without asking" {
  tab = open_tab("/")
  start_contest(tab, ["Ann"])
  paste(tab, "3: Ann")
  choose(tab, "A crowded field")
  tab.click("Cancel")
  expect headline(tab) == "Ann won on first choices alone"
  choose(tab, "A crowded field")
  tab.click("Replace")
  expect headline(tab) == "Cleo Park started third and won"
}

test "corrections to an example aren't replaced without asking either" {
  tab = open_tab("/")
  tab.click("Enter ballots")
  paste(tab, "1: Hale")
  choose(tab, "A crowded field")
  tab.click("Cancel")
  expect tab.texts(css("#totals")) == ["12,001 valid ballots, and 46 blank set aside"]
}

test "a decision on an example's tie isn't replaced without asking" {
  tab = open_tab("/")
  choose(tab, "A tie that decides it")
  tab.click("Draw lots")
  choose(tab, "A tie that decides it")
  tab.click("Cancel")
  tab.reload()
  expect tab.texts(css(".log .reason")) == ["Lots drawn at random by this page"]
}

type Work = title | new_name | new_candidate | no_candidate | more_ballots | no_ballots | decision

// Changes the contest "A tie that decides it" in one way.
fn Work.do_in(self, tab: BrowserTab) {
  if self != :decision { tab.click("Enter ballots") }
  match self {
    :title => enter(tab, "Contest", "Naming the old ferry")
    :new_name => enter(tab, "Name of Eider", "Egret")
    :new_candidate => enter(tab, "New candidate", "Fulmar")
    :no_candidate => tab.click("Remove Eider")
    :more_ballots => paste(tab, "Eider")
    :no_ballots => tab.click("Remove ballots marked Eider")
    :decision => tab.click("Draw lots")
  }
}

test "no kind of work is replaced without asking, even by a tab that hasn't heard of it" {
  tab = open_tab("/")
  choose(tab, "A tie that decides it")
  untouched = saved_in(tab)
  Work.all[each(0..Work.all.size)].do_in(tab)
  changed = saved_in(tab)
  expect changed != untouched

  for is_heard in [true, false] {
    overwrite(tab, untouched)
    wait(1s)
    overwrite(tab, changed, is_heard: is_heard)
    wait(1s)
    choose(tab, "A crowded field")
    expect tab.count(css("dialog")) == 1
    tab.click("Cancel")
    expect saved_in(tab) == changed
  }
}

test "an empty contest is replaced without asking only until something is entered" {
  tab = open_tab("/")
  start_contest(tab, [])
  choose(tab, "A crowded field")
  expect headline(tab) == "Cleo Park started third and won"
  start_contest(tab, ["Ann"])
  choose(tab, "A crowded field")
  expect tab.is_visible("Replace “Untitled contest”?")
}

test "declining to replace a contest leaves the screen as it was, whatever was asked for" {
  tab = open_tab("/")
  choose(tab, "A tie that decides it")
  tab.click("Draw lots")
  wait(10s)
  before = tab.screen()
  for item in Example.all.map(example => Text(example.label)) + ["New, empty contest"] {
    choose(tab, item)
    tab.click("Cancel")
    expect tab.screen() == before
  }
}

test "Undo goes back a change at a time, and leaves out one that changed nothing" {
  tab = open_tab("/")
  start_contest(tab, ["Ann", "Bo"])
  for lines in ["1: Ann", "2: Bo"] { paste(tab, lines) }
  enter(tab, "Name of Bo", "Bo ")
  for (step, total) in [
    ("Undo", "1 valid ballot"), ("Undo", "0 valid ballots"), ("Redo", "1 valid ballot"),
  ] {
    tab.click(step)
    expect tab.texts(css("#totals")) == [total]
  }

  paste(tab, "4: Bo")
  expect tab.texts(css("#totals")) == ["5 valid ballots"] and tab.is_disabled("Redo")
}

// Ann's ballot is added here, and then two for Bo in another tab, which this one hasn't heard of.
// There's a change to undo, and one to redo.
fn open_out_of_date_tab() -> BrowserTab {
  tab = open_tab("/")
  start_contest(tab, ["Ann", "Bo"])
  for lines in ["1: Ann", "8: Ann"] { paste(tab, lines) }
  tab.click("Undo")
  text = saved_in(tab)
  overwrite(tab, text.replace("[[0],1]", "[[0],1],[[1],2]"), is_heard: false)
  tab
}

test "ballots that two tabs add at the same time are all kept, even by Undo" {
  tab = open_out_of_date_tab()
  paste(tab, "4: Ann")
  expect tab.texts(css("#totals")) == ["7 valid ballots"]
  tab.click("Undo")
  expect tab.texts(css("#totals")) == ["3 valid ballots"] and tab.is_disabled("Undo")
}

test "Undo and Redo don't erase ballots from a tab that they haven't heard from yet" {
  tab = open_out_of_date_tab()
  tab.click(each("Undo", "Redo"))
  tab.reload()
  tab.click("Enter ballots")
  expect tab.texts(css("#totals")) == ["3 valid ballots"]
}

test "when storage is full, the page says so and goes on counting" {
  tab = open_tab("/")
  tab.set_storage_full(true)
  choose(tab, "A crowded field")
  expect headline(tab) == "Cleo Park started third and won"
  expect tab.screen().contains("be saved")
}

test "changes that couldn't be saved can still be undone and redone" {
  tab = open_tab("/")
  start_contest(tab, ["Ann"])
  tab.set_storage_full(true)
  for lines in ["1: Ann", "2: Ann"] { paste(tab, lines) }
  for (step, total) in [("Undo", "1 valid ballot"), ("Redo", "3 valid ballots")] {
    tab.click(step)
    expect tab.texts(css("#totals")) == [total]
  }
}

test "Undo goes back 100 changes" {
  set_time_limit(2m)
  tab = open_tab("/")
  start_contest(tab, ["Ann"])
  for _ in 0..101 { cast(tab, 1, ["Ann"]) }
  for _ in 0..100 { tab.click("Undo") }
  expect tab.is_disabled("Undo") and tab.texts(css("#totals")) == ["1 valid ballot"]
}
