import test_tabs { css, open_tab }
import ../steps { choose, enter, headline, open_file, overwrite, rows, saved_in, start_contest }

with test_tabs

test "a downloaded contest opens in another browser, with its decision" {
  here = open_tab("/")
  choose(here, "A tie that decides it")
  here.click("Draw lots")
  here.click("Enter ballots")
  here.click("Download")
  file = here.downloads()[0]
  expect file.name == "Naming the new ferry.json"

  there = open_tab("/", browser: "other")
  there.click("Enter ballots")
  open_file(there, file.body)
  expect headline(there) == headline(here) and headline(there).ends_with("and won")
}

// What the page saved, and downloaded, before ballots had marks or a contest had settings.
const earlier_contest = `{"title":"Naming the new ferry","candidates":[{"id":0,"name":"Albatross"},`
  + `{"id":1,"name":"Bluebell"},{"id":2,"name":"Cormorant"},{"id":3,"name":"Dauntless"},`
  + `{"id":4,"name":"Eider"}],"ballots":[[[0],94],[[0,2],38],[[1,3],50],[[1,0],38],[[2,3,1],52],`
  + `[[2,1],20],[[3,0],35],[[3,2,1],23],[[3],9],[[4,3,0],12],[[4,2,1],7],[[4,1],8],[[4],4],[[],3]],`
  + `"decisions":[{"tie":{"round":1,"candidates":[2,3],"votes":79},"eliminated":3,`
  + `"reason":"Lots drawn at random by this page","recorded_at":"2027-03-01T09:00:00.000252Z"}]}`

test "an earlier version's save or download counts as it did" {
  tab = open_tab("/")
  if each(true, false) {
    overwrite(tab, earlier_contest)
    tab.reload()
    tab.click("Enter ballots")
  } else {
    tab.click("Enter ballots")
    open_file(tab, earlier_contest.bytes)
  }

  expect tab.texts(css("#totals")) == ["390 valid ballots, and 3 blank set aside"]
  expect (tab.value("An overvote"), tab.value("Skipped ranks")) == ("stop", "pass_over")
  tab.click("See the count")
  expect tab.texts(css(".log b, .log .badge, .alert")) == ["Round 2: Dauntless eliminated."]
  expect tab.texts(css(".pile-label b")).join(" ")
    == "132 88 72 67 31 132 96 79 79 4 179 102 96 13 217 102 71"
  expect rows(tab).last_items(3) == [
    "Exhausted | 0 | +4 4 | +9 13 | +58 71",
    "with no choice left | 0 | +4 4 | +9 13 | +58 71",
    "Total | 390 | 390 | 390 | 390",
  ]
}

test "a file that isn't a contest changes nothing" {
  for text in ["", `{"title":"A book","pages":3}`, `{"title":"x","ballots":[[[3],1]]}`] {
    tab = open_tab("/")
    tab.click("Enter ballots")
    open_file(tab, text.bytes)
    expect tab.has_text(css(".toast"), "nothing has changed") and tab.is_disabled("Undo")
  }
}

test "a file with no reason for its decision, or one name twice, is refused and told why" {
  tab = open_tab("/")
  choose(tab, "A tie that decides it")
  tab.click("Draw lots")
  tab.click("Enter ballots")
  saved = saved_in(tab)
  for (good, bad, why) in [
    ("Lots drawn at random by this page", "", "Each decision has to have a reason"),
    ("Dauntless", "cormorant", "Two candidates have the same name."),
  ] {
    open_file(tab, saved.replace(good, bad).bytes)
    expect tab.texts(css(".toast")).any(it => it.contains("nothing has changed. {why}"))
    expect saved_in(tab) == saved and tab.count(css("dialog")) == 0
  }
}

test "a contest that needs correcting isn't downloaded until its file could be opened again" {
  tab = open_tab("/")
  candidates = `[{"id":0,"name":"Ann"},{"id":1,"name":"ANN"}]`
  tab.store(
    :local,
    "contest",
    `{"title":"Old","ballots":[[[1],7]],"candidates":` + candidates + "}",
  )
  tab.reload()
  tab.click("Enter ballots")
  tab.click("Download")
  expect tab.downloads().is_empty()
  expect tab.has_text(css(".toast"), "Two candidates have the same name.")
  enter(tab, "Name of ANN", "Bo")
  tab.click("Download")
  expect tab.downloads().size == 1
}

test "a decision from any year can be shown" {
  tab = open_tab("/")
  choose(tab, "A tie that decides it")
  tab.click("Draw lots")
  saved = saved_in(tab)
  expect saved.contains("2027-")
  overwrite(tab, saved.replace("2027-", each("0000-", "9999-")))
  tab.reload()
  expect tab.texts(css(".log .reason")) == ["Lots drawn at random by this page"]
}

test "a file with several flaws is refused for the first, from its title down" {
  (title, first, second, why) = each(
    ("Test", "Ann", "Exhausted", "Two candidates have the same name."),
    ("Test", "Exhausted", "Ann", "No candidate can be called “Exhausted” or “Ran out of choices”."),
    (" ", "Exhausted", "Ann", "The title has to have from 1 to 80 characters."),
  )

  tab = open_tab("/")
  start_contest(tab, ["One", "Two", "ANN"])
  saved = saved_in(tab)
  edited = saved.replace("Untitled contest", title).replace("One", first).replace("Two", second)
  open_file(tab, edited.bytes)
  expect tab.is_visible("That file can't be opened, so nothing has changed. {why}")
  expect saved_in(tab) == saved
}
