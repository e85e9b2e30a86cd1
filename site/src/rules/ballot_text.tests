import ./samples { added_by, contest_of, marked }

fn field() -> Contest { contest_of(["Ann Lee", "Bo Lee", "Ann", "Cy Núñez"]) }

test "lines give a number and a ranking, and either may be left out" {
  var contest = field()
  expect add_lines(edit contest, "1,200: ann lee > NÚÑEZ\r\n\n Bo>Ann \n3:\nBo > Ann") == 1205
  expect contest.stacks().map(it => (it.ranking, Int(it.ballots)))
    == [([0, 3], 1200), ([1, 2], 2), ([], 3)]
}

test "a line can have overvotes, skips and repeats, in up to ten ranks" {
  for (line, marks) in [
    ("2: Bo > OVERVOTE > Bo > Skipped > undervote > Cy", "1o1--3"),
    ("overvote", "o"),
    ("Cy > skipped > skipped", "3"),
    ("skipped > undervote", ""),
    ("{"Bo > ".repeat(9)}Cy", "1111111113"),
  ] {
    var contest = field()
    _ = add_lines(edit contest, line)
    expect contest.ballots.keys() == [marked(marks)]
  }

  expect added_by(field(), "Bo{" > skipped".repeat(10)}") is none
}

test "a word for a mark is refused if it also fits a candidate" {
  var contest = contest_of(["Overvote", "Skipped Stone", "2:undervote"])
  for (line, message) in [
    ("Stone > overvote", "“overvote” could be an overvote or the candidate Overvote."),
    ("skipped > Stone", "“skipped” could be a skipped rank or the candidate Skipped Stone."),
  ] {
    expect add_lines(edit contest, line) fails BadLine { number: 1, message }
  }

  expect added_by(contest, "2:undervote") is none
  expect added_by(contest, "undervote > Skipped Stone") == (1, [1])
}

test "a name goes to that candidate, whatever their place in the list" {
  var contest = field()
  contest.remove_candidate(0)
  contest.add_candidate("Di Roy")
  _ = add_lines(edit contest, "Roy > Núñez > bo lee > Ann")
  expect contest.stacks()[0].ranking.map(id => contest.name_of(id))
    == ["Di Roy", "Cy Núñez", "Bo Lee", "Ann"]
}

test "a number in a name isn't taken for a number of ballots" {
  var films = contest_of(["2001: Odyssey", "Alien"])
  message = "“2001” could be a number of ballots or part of a name. For one ballot, begin with "
    + "“1: 2001: Odyssey”."
  expect add_lines(edit films, "2001: Odyssey > Alien") fails BadLine { number: 1, message }
  expect added_by(films, "1: 2001: Odyssey > Alien") == (1, [0, 1])
  expect added_by(films, "3: 2001: Odyssey > Alien") == (3, [0, 1])
  expect added_by(films, "Alien > 2001: Odyssey") == (1, [1, 0])
  expect added_by(contest_of(["9:30", "10:30"]), "9:30 > 10:30") == (1, [0, 1])

  options = contest_of(["Option 1: Park", "Option 2: Pool"])
  expect added_by(options, "Option 2: Pool") == (1, [1])
  expect added_by(options, "2: Park") == (2, [0]) and added_by(options, "2:") == (2, [])
}

// Names that are made of these are easily mistaken for the start of a line.
table Piece | text: Str {
  two       | "2"
  colon     | ":"
  numbered  | "2: "
  word      | "Bo"
}

type Pieces = List<Piece> where 1 <= it.size <= 3

test "a line adds the ballots that it was written for, whatever the names" (
  names: List<Pieces>,
  size: StackSize?,
) {
  var contest = Contest("Test")
  for pieces in names {
    contest.add_candidate(pieces.map(piece => piece.text).join("")) catch _ { continue }
  }

  if contest.candidates.is_empty() { return }
  ranking = contest.candidates.reversed().first_items(2).list()
  choices = ranking.map(it => it.name).join(" > ")
  ids = ranking.map(it => it.id)

  // A line may be refused as unclear, but not if its number is one that no name has.
  line = if size is some(number) { "{number}: {choices}" } else { choices }
  if added_by(contest, line) is some(added) { expect added == (Int(size else 1), ids) }
  expect added_by(contest, "3: {choices}") == (3, ids)
}

test "one bad line is named, and nothing is added" {
  for (line, message) in [
    ("2: Dee", "No candidate is called “Dee”."),
    ("2: Lee", "“Lee” could be Ann Lee or Bo Lee."),
    ("2: Bo > > Cy", "A name is missing beside a “>”."),
    ("2: {"Bo > Cy > ".repeat(5)}Bo", "A ballot can have up to 10 ranks."),
    ("0: Bo", "“0” isn't a whole number from 1 to 10,000,000."),
    ("-4: Bo", "“-4” isn't a whole number from 1 to 10,000,000."),
    ("1,5: Bo", "“1,5” isn't a whole number from 1 to 10,000,000."),
    ("2.5: Bo", "“2.5” isn't a whole number from 1 to 10,000,000."),
  ] {
    var contest = field()
    expect add_lines(edit contest, "1: Cy\n\n{line}") fails BadLine { number: 3, message }
    expect contest == field()
  }
}

test "any text is read or refused" (text: Text) {
  var contest = field()
  _ = add_lines(edit contest, text) catch _ { return }
}
