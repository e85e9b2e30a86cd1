// These give their names in pasted lines, which is the shortest way to the roll.
import json
import ./ballot_text { BadLine, add_lines }
import ./contest { Contest }
import ./samples { added_by, contest_of }

test "a name is matched as it looks, and never given to a rival" {
  expect added_by(contest_of(["Ann\u{200b}", "Ann Lee"]), "5: Ann") == (5, [0])
  expect added_by(contest_of(["Ann  Lee", "Bo"]), "5: Ann Lee") == (5, [0])
  expect added_by(contest_of(["Ann\u{a0}Lee", "Bo Lee"]), "5: Lee") is none
  expect added_by(contest_of(["Ann Lee, Jr.", "Bo Lee"]), "5: Lee") is none
}

test "a dash or an ampersand isn't a word of a name" {
  var contest = contest_of(["Park", "Pool - indoor", "Arts & Crafts"])
  for sign in ["-", "&"] {
    message = "No candidate is called “{sign}”."
    expect add_lines(edit contest, "5: Park > {sign}") fails BadLine { number: 1, message }
  }

  for name in ["Pool", "indoor", "Pool - indoor"] { expect added_by(contest, name) == (1, [1]) }
  expect added_by(contest_of(["Pool - indoor", "-"]), "-") == (1, [1])
}

test "where an earlier version let two share a name, the first in the list doesn't get the ballots" {
  saved = json.encode(contest_of(["Ann", "Bo"])).replace("Bo", "ANN")
  expect added_by(json.decode<Contest>(saved), "5: ANN") is none
}

type Word = ann | bo | lee | roy

// The ways of writing some words that a reader can't tell apart.
table Spelling | gap: Str  | end: Str {
  plain        | " "       | ""
  doubled      | "  "      | ""
  no_break     | "\u{a0}"  | ""
  hidden       | "\u{ad} " | "\u{200b}"
}

fn Spelling.of(self, words: [Text]) -> Text { words.join(@gap) + @end }

type Person { first: Word, last: Word?, has_comma: Bool, spelling: Spelling }

fn Person.words(self) -> List<Text> {
  last = @last else return [Text(@first.name)]
  ["{@first.name}{if @has_comma { "," } else { "" }}", Text(last.name)]
}

test "a pasted name goes to whoever a reader would take it for" (
  people: List<Person>,
  typed: Person,
) {
  var contest = Contest("Test"), running = List<Person>()
  for person in people {
    contest.add_candidate(unicode.upper(person.spelling.of(person.words()))) catch _ { continue }
    running.push(person)
  }

  whole = running.filter(it => it.words() == typed.words())
  partly =
    running.filter(it => typed.last is none and (it.first == typed.first or it.last == typed.first))
  meant = match (if whole.is_empty() { partly } else { whole })[..] {
    [only] => running.find(only)
    else => none
  }

  expect added_by(contest, typed.spelling.of(typed.words()))
    == meant.map(at => (1, [Id(at)].list()))
}

table Part  | text: Str           | is_word: Bool {
  latin     | "Pool"              | true
  cyrillic  | "Парк"              | true
  chinese   | "公园"              | true
  hindi     | "पार्क"              | true
  digit     | "7"                 | true
  arabic    | "\u{663}"           | true
  ethiopic  | "\u{1369}"          | true
  roman     | "Ⅷ"                 | true
  bracketed | "(b)"               | true
  dash      | "-"                 | false
  long_dash | "—"                 | false
  dots      | "..."               | false
  ampersand | "&"                 | false
  line      | "_"                 | false
  ship      | "🚢"                | false
  keycap    | "#\u{fe0f}\u{20e3}" | false
  accent    | "\u{20e3}"          | false
}

type Parts = List<Part> where 1 <= it.size <= 3

test "a part of a name fits it only if it has a letter or a digit, or is all of it" (parts: Parts) {
  contest = contest_of(["Ann", parts.map(part => part.text).join(" ")])
  for typed in Part.all {
    fits = parts == [typed] or (typed.is_word and parts.has(typed))
    expect added_by(contest, "5: {typed.text}") == if fits { (5, [1]) } else { none }
  }
}
