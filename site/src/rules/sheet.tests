import ./samples { contest_of, marked }

// Agrees to any new names.
fn add_agreeing(edit contest: Contest, sheet: Sheet) -> Int {
  add_sheet(edit contest, sheet, []) catch NewNames(asked) {
    add_sheet(edit contest, sheet, asked.names)
  }
}

// What a sheet adds to a contest between Ann Lee, Jr. and Bo Lee.
fn adds(sheet: Sheet, stacks: [(Str, Int)]) -> Bool {
  var contest = contest_of(["Ann Lee, Jr.", "Bo Lee"])
  _ = add_sheet(edit contest, sheet, [])
  contest.ballots.map((marks, size) => (copy marks, Int(size)))
    == stacks.map(((marks, size)) => (marked(marks), size))
}

test "the columns can be in any order or case, among others" {
  expect adds(Sheet.from_csv("rank 2,RANK 1\nbo,\"Ann Lee, Jr.\""), [("01", 1)])
  expect adds(
    Sheet.from_csv("Rank,Rank 2 notes, Rank  2 ,,COUNT,Rank1,\nx,y,Ann,z,\"1,200\",Bo,"),
    [("10", 1200)],
  )
}

test "a rank can be an overvote or a skip, and a row can stop short" {
  rows = "Count,Rank 1,Rank 2,Rank 3\n2,Overvote, ,Bo\n1,undervote,SKIPPED,Ann\n1,Bo,Bo\n4,Bo,bo,"
  expect adds(Sheet.from_csv(rows), [("o-1", 2), ("--0", 1), ("11", 5)])
}

test "empty lines are ignored, and so is an empty row if there's a Count" {
  ending = each("\n", "\r\n", "\r")
  rows = "\u{feff}\nRank 1,Rank 2\n\nBo,\n  \n,\n\n".replace("\n", ending)
  expect adds(Sheet.from_csv(rows), [("1", 1), ("", 1)])
  expect adds(Sheet.from_csv("Count,Rank 1\n,\n3,\n,".replace("\n", ending)), [("", 3)])
}

test "pasted cells can have commas, quotes and line breaks" {
  expect adds(Sheet.from_paste("Rank 1\nAnn Lee, Jr.\nBo"), [("0", 1), ("1", 1)])
  expect adds(
    Sheet.from_paste(
      "Note\tRank 1\tRank 2\n\"Torn\" 2\" down\tBo\t\n\"a\tb\"\t\tAnn\n\"a,b\nc\"\t\t"
    ),
    [("1", 1), ("-0", 1), ("", 1)],
  )
  expect adds(Sheet.from_paste("Count,Rank 1\n2,Bo"), [("1", 2)])
}

test "names that fit nobody are asked about once each, and added only when all are agreed to" {
  var contest = contest_of(["Bo Lee"])
  sheet = Sheet.from_csv("Rank 1,Rank 2\n Cy  Roy ,lee\nCY ROY,Cy")
  for agreed in [List<Text>(), ["Cy Roy"]] {
    expect add_sheet(edit contest, sheet, agreed) fails NewNames { names: ["Cy Roy", "Cy"] }
    expect contest == contest_of(["Bo Lee"])
  }

  expect add_sheet(edit contest, sheet, ["Cy Roy", "Cy"]) == 2
  expect contest.candidates.map(it => Text(it.name)) == ["Bo Lee", "Cy Roy", "Cy"]
  expect contest.ballots.keys() == [marked("10"), marked("12")]
}

fn refusal_of(text: Str) -> Text {
  var contest = contest_of(["Ann Lee, Jr.", "Bo Lee", "Overvote"])
  before = copy contest
  _ = add_sheet(edit contest, Sheet.from_csv(text), []) catch BadSheet(bad) {
    expect contest == before
    return bad.message
  }

  "It wasn't refused."
}

test "any mistake refuses the whole sheet, and says where" {
  for (text, message) in [
    ("\n", "The sheet is empty."),
    ("Count,First\n1,Bo", "Row 1 has no Rank column. It has to name one “Rank 1”."),
    ("Rank 1,Rank 3\nBo,Ann", "Row 1 has Rank 3, but no Rank 2."),
    ("Rank 2\nBo", "Row 1 has Rank 2, but no Rank 1."),
    ("Rank 1,RANK 1\nBo,Ann", "Row 1 has Rank 1 twice."),
    ("Count,Rank 1,count", "Row 1 has Count twice."),
    ("Rank 0,Rank 1", "Row 1 has Rank 0, but ranks go from 1 to 10."),
    ("Rank 1,Rank 11", "Row 1 has Rank 11, but ranks go from 1 to 10."),
    (
      "Count,Rank 1\n1,Bo\n0,Bo",
      "Row 3, under Count: “0” isn't a whole number from 1 to 10,000,000.",
    ),
    (
      "Count,Rank 1\n2.5,Bo",
      "Row 2, under Count: “2.5” isn't a whole number from 1 to 10,000,000.",
    ),
    (
      "Count,Rank 1\n10000000,Bo\n1,Bo",
      "Row 3: No more than 10,000,000 ballots can be marked the same way.",
    ),
    ("Precinct,Rank 1\nMill, East,", "Row 2 has more cells than the sheet has columns."),
    ("Rank 1\nBo\n\"Ann", "Line 3 can't be read: a quote isn't closed."),
    (
      "rank 2,RANK 1\nbo,\"Ann Lee, Jr.\"\nLee,bo",
      "Row 3, under Rank 2: “Lee” could be Ann Lee, Jr. or Bo Lee.",
    ),
    (
      "Note,Rank 1\n\"a\nb\",Bo\n\n,Lee",
      "Row 4, under Rank 1: “Lee” could be Ann Lee, Jr. or Bo Lee.",
    ),
    ("Rank 1\nBo\nBo Roy", "Row 2, under Rank 1: “Bo” could be Bo Lee or Bo Roy."),
    (
      "Rank 1\novervote",
      "Row 2, under Rank 1: “overvote” could be an overvote or the candidate Overvote.",
    ),
    (
      "Rank 1\nskipped\nSkipped Stone",
      "Row 2, under Rank 1: “skipped” could be a skipped rank or the candidate Skipped Stone.",
    ),
  ] {
    expect refusal_of(text) == message
  }
}

test "a cell with a line break and the separator is refused wherever it is, and by its first row" {
  (text, row) = each(
    ("Rank 1,\"a,\nb\"\nBo", 1),
    ("Rank 1,Note\nBo,\"a\nb\"\n\nBo,\"a\n\n,b\"", 4),
    ("Rank 1\n\"Ann Lee,\nJr.\"", 2),
    ("Count,Rank 1\n\",\n\"", 2),
    ("Rank 1\nBo,Bo,\",\n\"", 2),
  )

  has_tabs = each(false, true)
  _ = read_with(text.replace("\n", each("\n", "\r\n", "\r")), has_tabs) catch bad {
    expect bad.message.starts_with("Row {row} begins a cell that holds both a line break and a ")
    return
  }

  panic("it wasn't refused")
}

test "a cell on two lines is read if it has only the other kind of sheet's separator" {
  expect adds(Sheet.from_csv("Note,Rank 1\n\"a\tb\nc\",Bo"), [("1", 1)])
  expect adds(Sheet.from_paste("Rank 1\n\"Ann Lee,\nJr.\""), [("0", 1)])
}

test "a Count that's empty or left off is refused, unless its whole row is empty" {
  for row in ["South,,Bo", "South,,", ",,Bo", "South, \u{a0},Bo", "South"] {
    expect refusal_of("Ward,Count,Rank 1\nNorth,5,Ann\n{row}")
      == "Row 3, under Count: Say how many ballots this row stands for."
  }

  for row in [",,", ",", " , , ", ",\u{a0},"] {
    expect adds(Sheet.from_csv("Ward,Count,Rank 1\nNorth,5,Ann\n{row}"), [("0", 5)])
  }
}

test "a new name is held to the limits on candidates" {
  for (names, row, why) in [
    (Text("A\nB\nC\nD\nE\nF\nG\nH"), 9, "A contest can have up to 10 candidates."),
    ("Exhausted", 2, "That name is kept for the ballots that are exhausted."),
    ("x".repeat(41), 2, "Keep the name to 40 characters."),
    ("Bo > Ann", 2, "A name can't have “>” in it, since that separates the choices on a ballot."),
  ] {
    name = names.lines().last() else panic("there's a name")
    expect refusal_of("Rank 1\n{names}")
      == "Row {row}, under Rank 1: “{name}” can't become a candidate. {why}"
  }
}

table Written | text: Str      | mark: Str {
  ann         | "Ann Lee, Jr." | "0"
  bo          | " BO"          | "1"
  overvote    | "Overvote"     | "o"
  nothing     | ""             | "-"
  skipped     | "skipped"      | "-"
  undervote   | "undervote"    | "-"
}

type Ranks = List<Written> where it.size <= 10
type FewCopies = Int where 1 <= it <= 2000

test "a sheet adds the ballots that it was written for" (
  rows: List<(Ranks, FewCopies)>,
  has_tabs: Bool,
) {
  var writer = csv.Writer.for_programs(if has_tabs { '\t' } else { ',' })
  var expected = Map<Text, Int>()
  writer.write_row(List.filled_by(10, rank => "Rank {10 - rank}") + ["Count"])
  for (ranks, copies) in rows {
    writer.write_row(
      List.filled_by(10, at => Text((ranks.get(9 - at) else Written.nothing).text)) + ["{copies}"]
    )
    var marks = ranks.map(it => it.mark).join("")
    while marks.ends_with("-") { marks.truncate(marks.size - 1) }
    expected.get_or_insert(marks, 0) += copies
  }

  text = writer.take_text()
  sheet = if has_tabs { Sheet.from_paste(text) } else { Sheet.from_csv(text) }
  expect adds(sheet, expected.map((marks, size) => (marks[..], size)))
}

// What someone might type beside a ballot, with no thought for escaping it.
table Aside | text: Str {
  nothing   | ""
  plain     | "ok"
  ditto     | "\""
  opening   | "\"torn"
  closing   | "fold 2\""
  quoted    | "\"torn\""
  two_lines | "\"torn\nfold\""
}

fn read_with(commas: Str, has_tabs: Bool) -> Sheet {
  if has_tabs { Sheet.from_paste(commas.replace(",", "\t")) } else { Sheet.from_csv(commas) }
}

test "whatever quote marks are beside the ballots, a sheet is refused or has every row" (
  asides: List<(Aside, Aside)>,
  has_tabs: Bool,
) {
  lines = [Text("Ward,Count,Rank 1,Note")]
    + List.filled_by(asides.size, at => "{asides[at].0.text},{at + 1},Bo,{asides[at].1.text}")
  text = lines.join(each("\n", "\r\n", "\r"))
  sheet = read_with(text, has_tabs) catch _ { return }
  expect sheet.rows.map(row => Int(row.size)) == List.filled_by(asides.size, at => at + 1)
}

test "any rows are read or refused" (text: Text) {
  var contest = contest_of(["Ann"])
  _ = add_agreeing(edit contest, Sheet.from_csv("Count,Rank 1,Rank 2\n{text}")) catch _ { 0 }
  _ = add_agreeing(edit contest, Sheet.from_paste("Rank 1\n{text}")) catch _ { 0 }
}
