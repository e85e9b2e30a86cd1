// Ballots from a spreadsheet, with a column for each rank and a row for each ballot or stack.
import csv
import unicode
import ./ballots { StackSize }
import ./contest { Contest }
import ./labels { look_of, shows_nothing }
import ./marks { Mark, max_ranks, without_end_skips }
import ./roll { Entry, is_known, read_mark }
import ./sizes { not_a_size, read_size }

// The message says where the mistake is.
pub data BadSheet { message: Text }

// Those who would become candidates, if staff agreed.
pub data NewNames { names: List<Text> }

// A text that's under some rank, and the first place where it is. `rank` counts from 0.
data RankText { text: Text, row: Int, rank: Int }

// `positions` says where each rank's text is in the sheet's `texts`.
data Row { number: Int, size: StackSize, positions: List<Size> }

// A column that's neither a rank nor the Count. `number` counts from 1.
pub type Ignored = named(Text) | nameless(number: Int)

// Each text is in `texts` once, so that 100,000 rows take only a few names to be matched.
pub type Sheet {
  texts: List<RankText>,
  rows: List<Row>,
  pub readonly ignored: List<Ignored>,
  pub readonly has_count: Bool,
}

pub fn Sheet.from_csv(text: Str) -> Sheet { read_rows(csv.repair(text, ','), ',') }

// A spreadsheet doesn't escape the quotes in most of the cells that it copies.
pub fn Sheet.from_paste(text: Str) -> Sheet {
  // No sheet's only column has a comma in its name, so these are the lines of a CSV file.
  if not text.has('\t') and text.trim().cut('\n').0.has(',') { return Sheet.from_csv(text) }
  read_rows(csv.repair(text, '\t', csv.Leniency { quotes: :allow_stray }), '\t')
}

fn read_rows(text: Str, separator: csv.Separator) -> Sheet {
  var reader = csv.reader(text, separator)
  if not next_row(edit reader, separator) { fail BadSheet { message: "The sheet is empty." } }

  var columns = Columns.of(reader.row, reader.row_number), pool = TextPool {}, rows = List<Row>()
  while next_row(edit reader, separator) {
    (cells, number) = (reader.row, reader.row_number)
    size = columns.size_of(cells, number) else continue
    columns.note_use(cells)
    rows.push(Row { number, size, positions: pool.add_row(cells, number, columns.ranks) })
  }

  Sheet {
    texts: pool.texts,
    rows,
    ignored: columns.ignored(),
    has_count: columns.count is not none,
  }
}

// Moves to the next row, and returns false if there's none. It refuses a row that can't be read, or
// that stray quote marks may have made out of several. The reader passes over lines that have
// nothing on them, and this passes over those that have only spaces.
fn next_row(edit reader: csv.Reader, separator: csv.Separator) -> Bool {
  loop {
    has_row = reader.next() catch error {
      fail BadSheet { message: "Line {error.line} can't be read: {error.kind.message()}." }
    }

    if not has_row { return false }
    if reader.row.any(cell => could_be_rows(cell, separator)) {
      message = "Row {reader.row_number} begins a cell that holds both a line break and a "
        + "{if separator == '\t' { "tab" } else { "comma" }}, so it may have swallowed other rows. "
        + "A stray quote mark may be the cause."
      fail BadSheet { message }
    }

    [only] = reader.row[..] else return true
    if only.is_empty() or not only.is_blank() { return true }
  }
}

// Whatever lies between two stray quote marks is read as one cell, and nothing tells that from a
// note that was quoted on purpose.
fn could_be_rows(cell: Str, separator: csv.Separator) -> Bool {
  cell.has(separator) and (cell.has('\n') or cell.has('\r'))
}

// A row may leave off its last cells.
fn cell_at(cells: [Text], column: Size) -> Str {
  if column < cells.size { cells[column] } else { "" }
}

// Collects a sheet's `texts`. `positions` finds each one by how it was written.
data TextPool { texts: List<RankText> = [], positions: Map<Text, Size> = Map() }

// Returns the position of each rank's text.
fn TextPool.add_row(edit self, cells: [Text], row: Int, rank_columns: [Size]) -> List<Size> {
  var found = List<Size>()
  for rank, column in rank_columns {
    written = cell_at(cells, column)
    if not @positions.has(written) {
      @positions[written] = @texts.size
      @texts.push(RankText { text: unicode.words(written).join(" "), row, rank })
    }

    found.push(@positions.get(written) else panic("it has just been added"))
  }

  found
}

// What the first row calls each column, and where the ranks and the Count are, first rank first. A
// column is in use once its name, or any cell that has been noted under it, shows something.
data Columns { names: List<Text>, ranks: List<Size>, count: Size?, is_in_use: List<Bool> }

fn Columns.of(names: [Text], row: Int) -> Columns {
  var ranks = Map<Int, Size>(), count: Size? = none
  for column, name in names {
    look = look_of(name)
    if look == "count" {
      if count is not none { fail BadSheet { message: "Row {row} has Count twice." } }
      count = column
    }

    digits = look.strip_prefix("rank")?.trim() else continue
    if digits.is_empty() or not digits.bytes.all(byte => byte.is_digit()) { continue }
    rank = read_rank(digits) else fail BadSheet {
      message: "Row {row} has Rank {digits}, but ranks go from 1 to {max_ranks}.",
    }

    if ranks.has(rank) {
      fail BadSheet { message: "Row {row} has Rank {rank} twice." }
    }

    ranks[rank] = column
  }

  last = ranks.keys().max()
    else fail BadSheet { message: "Row {row} has no Rank column. It has to name one “Rank 1”." }

  var in_order = List<Size>()
  for rank in 1..=last {
    column = ranks.get(rank)
      else fail BadSheet { message: "Row {row} has Rank {last}, but no Rank {rank}." }
    in_order.push(column)
  }

  Columns { names, ranks: in_order, count, is_in_use: names.map(name => not shows_nothing(name)) }
}

fn read_rank(digits: Str) -> Int? {
  rank = try digits.to_int()
  if 1 <= rank <= max_ranks { rank } else { none }
}

// How many ballots a row stands for, or none if it's to be passed over. It refuses a row that
// doesn't fit these columns.
fn Columns.size_of(self, cells: [Text], number: Int) -> StackSize? {
  if cells.size > @names.size {
    fail BadSheet { message: "Row {number} has more cells than the sheet has columns." }
  }

  // With no Count column, even a row of empty cells counts, as the only way to give a blank ballot.
  count_column = @count else return 1
  if cells.all(cell => cell.is_blank()) { return none }

  written = unicode.trim(cell_at(cells, count_column))
  if written.is_empty() {
    fail BadSheet {
      message: "Row {number}, under Count: Say how many ballots this row stands for.",
    }
  }

  if read_size(written) is some(size) { return size }
  fail BadSheet { message: "Row {number}, under Count: {not_a_size(written)}" }
}

fn Columns.note_use(edit self, cells: [Text]) {
  for column, cell in cells {
    if not @is_in_use[column] and not shows_nothing(cell) { @is_in_use[column] = true }
  }
}

// The columns that are in use, but aren't read.
fn Columns.ignored(self) -> List<Ignored> {
  var found = List<Ignored>()
  for column, name in @names {
    if not @is_in_use[column] or @ranks.has(column) or @count == column { continue }
    found.push(if shows_nothing(name) { :nameless(column + 1) } else { :named(unicode.trim(name)) })
  }

  found
}

// Adds every row's ballots and returns how many there were. It fails with NewNames only if nothing
// else is wrong, and some who would become candidates aren't among those `agreed` to.
pub fn add_sheet(edit contest: Contest, sheet: Sheet, agreed: [Text]) -> Int {
  claim if fails { identical(contest, old contest) }
  claim if succeeds {
    result == sheet.rows.sum(row => Int(row.size))
      and contest.all_ballots() == old contest.all_ballots() + result
  }

  claim contest.title == old contest.title and contest.settings == old contest.settings
  claim contest.decisions == old contest.decisions

  // It takes nothing from the ballots that were already there.
  claim every marks: List<Mark> {
    (contest.ballots.get(marks) else 0) >= (old contest.ballots.get(marks) else 0)
  }

  // Everyone who was running still is, and nobody joins them unless staff have agreed.
  spec running = old contest.candidates.size
  claim contest.candidates.size >= running
    and contest.candidates[..running] == old contest.candidates
  claim every newcomer in contest.candidates[running..] { agreed.has(newcomer.name) }

  var updated = contest, added = 0
  add_newcomers(edit updated, sheet.texts)

  // The newcomers are on this roll, so a text that fits one of them and something else is refused.
  roll = updated.candidates.map(Entry.of)
  meanings = sheet.texts.map(text => text.mark(roll))
  for row in sheet.rows {
    updated.add_ballots(
      without_end_skips(row.positions.map(at => meanings[at])),
      row.size,
    ) catch refusal {
      fail BadSheet { message: "Row {row.number}: {refusal.message}" }
    }

    added += row.size
  }

  names = updated.candidates[contest.candidates.size..].map(it => Text(it.name))
  if not names.all(name => agreed.has(name)) { fail NewNames { names } }
  contest = updated
  added
}

// Only those who were already running are matched by one word of their name. Otherwise "Ann" and
// "Ann Lee" would be one person or two, depending on which row came first.
fn add_newcomers(edit contest: Contest, texts: [RankText]) {
  roll = contest.candidates.map(Entry.of)
  var looks = Set<Text>()
  for written in texts {
    look = look_of(written.text)
    if shows_nothing(written.text) or is_known(roll, written.text) or looks.has(look) { continue }
    contest.add_candidate(written.text) catch refusal {
      fail written.mistake("“{written.text}” can't become a candidate. {refusal.message}")
    }

    looks.add(look)
  }
}

fn RankText.mark(self, roll: [Entry]) -> Mark {
  if shows_nothing(@text) { return :skipped }
  read_mark(roll, @text) catch problem { fail @mistake(problem.message) }
}

fn RankText.mistake(self, message: Str) -> BadSheet {
  BadSheet { message: "Row {@row}, under Rank {@rank + 1}: {message}" }
}
