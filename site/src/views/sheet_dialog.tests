import test_tabs { BrowserTab, css, open_tab, role, wait }
import ../steps {
  choose_file, headline, open_importer, overwrite, paste, piles, piles_in, rows, saved_in,
  start_contest,
}
import ../story/lists { listed }
import ./precincts { by_default, precincts }

with test_tabs

test "new names are listed, and a sheet is added as one step only if they're agreed to" {
  tab = open_importer([])
  empty = saved_in(tab)
  choose_file(tab, precincts)
  expect tab.has_text(css("dialog.confirm"), "“Ann”, “Bo”, “Cy” and “Di”")
  tab.click("Cancel")
  expect saved_in(tab) == empty

  choose_file(tab, precincts)
  tab.click("Add and import")
  expect tab.is_visible("Added 106 ballots. Ignored column: “Precinct”.")
    and tab.count(css("dialog")) == 0
  expect tab.texts(css("#totals")) == ["101 valid ballots, and 2 blank and 3 spoiled set aside"]
  tab.click("See the count")
  expect rows(tab) == by_default and headline(tab) == "Bo started second and won"
  tab.click("Undo")
  expect saved_in(tab) == empty
}

test "the same rows with tabs give the same count, and are added only once" {
  tab = open_importer([])
  tab.paste(
    "Or paste a spreadsheet's rows",
    precincts.replace(",", "\t").replace("\"Mill\t East\"", "Mill, East"),
  )
  tab.click("Import these rows")
  tab.click("Add and import")
  tab.click("Import a sheet")
  expect tab.is_disabled("Import these rows")
  tab.click("Close")
  tab.click("See the count")
  expect rows(tab) == by_default
}

test "a mistake is shown and adds nothing, and a sheet with no new name isn't asked about" {
  tab = open_importer(["Ann Lee, Jr.", "Bo Lee"])
  before = saved_in(tab)
  good = "rank 2,RANK 1\nbo,\"Ann Lee, Jr.\""
  for (bytes, message) in [
    ("{good}\nLee,bo".bytes.list(), "Row 3, under Rank 2: “Lee” could be Ann Lee, Jr. or Bo Lee."),
    (
      concat(["Rank 1\nN", [0xfa], "ez"]),
      "That file can't be read as text. Save it as “CSV UTF-8”.",
    ),
  ] {
    choose_file(tab, bytes)
    expect tab.is_visible("{message} Nothing was added.") and saved_in(tab) == before
  }

  choose_file(tab, good)
  expect tab.value("Ballots marked Ann Lee, Jr. > Bo Lee") == "1" and tab.count(css(".line")) == 2
}

test "an empty Count refuses the sheet, but an empty row doesn't" {
  tab = open_importer(["Ann", "Bo"])
  before = saved_in(tab)
  good = "Ward,Count,Rank 1\nNorth,5,Ann"
  choose_file(tab, "{good}\n{each("South,,Bo", "South,,")}")
  expect tab.is_visible(
    "Row 3, under Count: Say how many ballots this row stands for. Nothing was added."
  )
  expect saved_in(tab) == before

  choose_file(tab, "{good}\n,,")
  expect tab.is_visible("Added 5 ballots. Ignored column: “Ward”.")
    and tab.texts(css("#totals")) == ["5 valid ballots"]
}

fn paste_rows(tab: BrowserTab, text: Str) {
  tab.paste("Or paste a spreadsheet's rows", text)
  tab.click("Import these rows")
}

fn stray_quote_in(row: Int, separator: Str) -> Text {
  "Row {row} begins a cell that holds both a line break and a {separator}, so it may have "
    + "swallowed other rows. A stray quote mark may be the cause. Nothing was added."
}

test "ditto marks refuse a sheet, unless they're written as a CSV file should have them" {
  tab = open_importer(["Ann", "Bo"])
  before = saved_in(tab)
  dittos = "Ward,Count,Rank 1\nNorth,10,Ann\n\",8,Bo\n\",3,Bo"
  paste_rows(tab, dittos.replace(",", "\t"))
  expect tab.is_visible(stray_quote_in(3, "tab")) and saved_in(tab) == before
  choose_file(tab, dittos)
  expect tab.is_visible(stray_quote_in(3, "comma")) and saved_in(tab) == before

  choose_file(tab, dittos.replace("\"", "\"".repeat(4)))
  tab.click("See the count")
  expect piles(tab) == ["11 Bo", "10 Ann"]
}

test "quote marks in two rows' notes refuse a sheet, but a note on two lines doesn't" {
  tab = open_importer(["Ann", "Bo"])
  before = saved_in(tab)
  paste_rows(tab, "Count\tRank 1\tNote\n10\tAnn\t\"torn\n8\tBo\tok\n3\tBo\tfold 2\"")
  expect tab.is_visible(stray_quote_in(2, "tab")) and saved_in(tab) == before

  tab.type("Or paste a spreadsheet's rows", "")
  paste_rows(tab, "Count\tRank 1\tNote\n10\tAnn\t\"torn\nat the fold\"\n8\tBo\tok\n3\tBo")
  tab.click("See the count")
  expect piles(tab) == ["11 Bo", "10 Ann"]
}

test "a dash in a rank is asked about, and isn't a vote for a name that has a dash in it" {
  tab = open_importer(["Library", "Park", "Pool - indoor"])
  before = saved_in(tab)
  dashes = "Count,Rank 1,Rank 2\n10,Library,-\n8,Pool,-\n5,Park,-"
  choose_file(tab, dashes)
  expect tab.is_visible("Nobody who is running fits “-”.")
  tab.click("Cancel")
  expect saved_in(tab) == before

  choose_file(tab, dashes.replace("-", ""))
  tab.click("See the count")
  expect piles_in(tab, 2) == ["10 Library", "8 Pool - indoor", "5 Exhausted"]
}

fn messages(tab: BrowserTab) -> List<Text> {
  tab.texts(css(".toast"))
    .filter(text => text.starts_with("Added"))
    .map(text => text.replace(" ×", ""))
}

test "a misnamed Count is named as ignored, in a message that stays until it's dismissed" {
  tab = open_importer(["Ann", "Bo"])
  choose_file(tab, "Votes,Rank 1\n10,Ann\n2,Bo\n3,Bo")
  wait(1m)
  expect tab.is_visible(
    "Added 3 ballots. There's no Count column, so each row was taken as one ballot. "
      + "Ignored column: “Votes”."
  )

  tab.click("Dismiss")
  wait(1s)
  expect messages(tab) == []
}

test "a misnamed rank is named as ignored" {
  tab = open_importer(["Ann", "Bo", "Cy"])
  choose_file(tab, "Ward,Count,Rank 1,Rank #2\nN,10,Ann,\nN,8,Bo,\nS,5,Cy,Bo")
  expect tab.is_visible("Added 23 ballots. Ignored columns: “Ward” and “Rank #2”.")
}

test "an import that ignores nothing says only what it added, and briefly" {
  tab = open_importer(["Ann", "Bo", "Cy"])
  choose_file(tab, "Count,Rank 1,Rank 2\n10,Ann,\n8,Bo,\n5,Cy,Bo")
  expect tab.is_visible("Added 23 ballots.") and messages(tab).size == 1
  wait(10s)
  expect messages(tab) == []
  tab.click("See the count")
  expect piles(tab).last_items(2) == ["13 Bo", "10 Ann"]
}

test "a message that names 40 columns can be read and dismissed on a phone" {
  stem = each(Text("Field "), "scanner_audit_".repeat(5))
  names = List.filled_by(40, at => "{stem}{at + 1}")
  tab = open_importer(["Ann"])
  tab.resize(360, 640)
  choose_file(tab, "Rank 1,{names.join(",")}\nAnn")
  wait(1m)
  expect names.all(name => tab.has_text(css(".toast"), "“{name}”"))
  box = tab.bounding_box(css(".toast"))
  expect box.x >= 0.0
    and box.x + box.width <= 360.0
    and box.y >= 0.0
    and box.y + box.height <= 640.0
  expect not tab.overflows_horizontally(css(".toast, .toast > span"))

  tab.click("Dismiss")
  wait(1s)
  expect messages(tab) == []
}

// A column that the page has no use for, with what's in each of two rows.
table Extra | heading: Str | upper: Str | lower: Str {
  ward      | "Ward"       | "N"        | "S"
  votes     | "VOTES"      | "5"        | "7"
  almost    | "Rank #2"    | ""         | "Bo"
  bare_rank | "Rank"       | "Bo"       | "Bo"
  unused    | "Note"       | ""         | ""
  nameless  | ""           | ""         | "x"
  hidden    | " \u{200b}"  | "x"        | ""
  empty     | ""           | " "        | ""
}

type Extras = List<Extra> where it.size <= 4

test "every column is either read, named in the message, or nameless and empty" (
  left: Extras,
  right: Extras,
  has_count: Bool,
) {
  set_time_limit(2m)
  ballots: List<Text> = if has_count {
    ["Count,Rank 1", "2,Ann", "4,Bo"]
  } else {
    ["Rank 1", "Ann", "Bo"]
  }

  var lines = List<Text>()
  for row, middle in ballots {
    cells = (left + right).map(extra => Text([extra.heading, extra.upper, extra.lower][row]))
    lines.push((cells[..left.size].list() + [middle] + cells[left.size..].list()).join(","))
  }

  var ignored = List<Text>()
  for at, extra in left + right {
    number = at + if at < left.size { 1 } else if has_count { 3 } else { 2 }
    match extra {
      :empty => continue
      :nameless | :hidden => ignored.push("column {number} (no name)")
      else => ignored.push("“{extra.heading}”")
    }
  }

  tab = open_importer(["Ann", "Bo"])
  choose_file(tab, lines.join("\n"))
  var expected = "Added {if has_count { 6 } else { 2 }} ballots."
  if not ignored.is_empty() {
    if not has_count {
      expected.add(" There's no Count column, so each row was taken as one ballot.")
    }

    expected.add(" Ignored column{if ignored.size > 1 { "s" } else { "" }}: {listed(ignored)}.")
  }

  expect messages(tab) == [expected]
  wait(1m)
  expect messages(tab).is_empty() == ignored.is_empty()
}

test "if another tab removes a candidate while staff are asked, they're asked again" {
  tab = open_importer(["Ann"])
  choose_file(tab, "Rank 1\nAnn\nBo")
  expect tab.is_visible("Add 1 new candidate?")
  saved = saved_in(tab)
  overwrite(tab, saved.replace("Ann", "Cy"), is_heard: false)
  tab.click("Add and import")
  expect tab.has_text(css("dialog.confirm"), "“Ann” and “Bo”")
  wait(1s)
  tab.click("Add and import")
  expect tab.texts(css(".line")) == ["Cy", "Ann", "Bo"]
  expect tab.texts(css("#totals")) == ["2 valid ballots"]
}

test "100,000 pasted rows aren't laid out in the field, and are all imported" {
  set_time_limit(2m)
  tab = open_importer(["Ann", "Bo"])
  text = "Rank 1\tRank 2\n" + "Ann\tBo\nAnn\t\n\tBo\novervote\tBo\n".repeat(25_000)
  tab.paste("Or paste a spreadsheet's rows", text + "Bo\tBo\tBo")
  tab.click("Import these rows")
  expect tab.has_text(role(:alert), "Row 100002 has more cells")
  tab.click("Clear")
  tab.paste("Or paste a spreadsheet's rows", text)
  expect tab.has_text(css("#pasted"), "Pasted 100,001 lines") and tab.count(css("textarea")) == 0
  tab.click("Import these rows")
  expect tab.texts(css("#totals")) == ["75,000 valid ballots, and 25,000 spoiled set aside"]
}

test "a row's width is checked before its Count, and both before any name is matched or asked about" {
  tab = open_importer(["Ann Lee", "Bo Lee"])
  before = saved_in(tab)
  for (row, message) in [
    ("0,Bo", "Row 3, under Count: “0” isn't a whole number from 1 to 10,000,000."),
    ("0,Bo,x", "Row 3 has more cells than the sheet has columns."),
    ("2,Cy", "Row 2, under Rank 1: “Lee” could be Ann Lee or Bo Lee."),
  ] {
    choose_file(tab, "Count,Rank 1\n1,Lee\n{row}")
    expect tab.is_visible("{message} Nothing was added.") and saved_in(tab) == before
    expect tab.count(css("dialog.confirm")) == 0
  }
}

test "a column that's ignored twice is named twice, in a message that outlasts later ones" {
  tab = open_importer(["Ann", "Bo"])
  choose_file(tab, "Ward,Count,,Rank 1, Ward ,\nN,2,,Ann,x,\nS,3,,Bo,,y")
  message = "Added 5 ballots. Ignored columns: “Ward”, “Ward” and column 6 (no name)."
  expect messages(tab) == [message]
  for _ in 0..6 { paste(tab, "Ann") }
  expect tab.is_visible(message) and tab.texts(css("#totals")) == ["11 valid ballots"]
}

test "a sheet with only its first row adds no ballots, and says so" {
  tab = open_importer(["Ann", "Bo"])
  choose_file(tab, "Count,Rank 1")
  expect messages(tab) == ["Added 0 ballots."]
}

test "each dialog keeps its own waiting text, even when a file is imported" {
  tab = open_tab("/")
  start_contest(tab, ["Ann", "Bo"])
  tab.click("Paste ballots")
  tab.type("One ranking on each line", "3: Ann")
  tab.click("Cancel")
  tab.click("Import a sheet")
  expect tab.value(css("textarea")) == ""
  tab.paste(css("textarea"), "Rank 1\nAnn")
  tab.click("Close")

  tab.click("Import a sheet")
  choose_file(tab, "Rank 1\nBo")
  expect tab.texts(css("#totals")) == ["1 valid ballot"]
  for (button, text) in [("Paste ballots", "3: Ann"), ("Import a sheet", "Rank 1\nAnn")] {
    tab.click(button)
    expect tab.value(css("textarea")) == text
    tab.press("escape")
  }
}
