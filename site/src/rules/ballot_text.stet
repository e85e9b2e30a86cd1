// Ballots as people type or paste them, with a line such as "120: Okafor > Reyes" for each stack.
import unicode
import ./ballots { Id, StackSize, max_stack }
import ./contest { Candidate, Contest, Refusal }
import ./labels { has_letter_or_digit, look_of }
import ./marks { Mark, max_ranks, without_end_skips }

pub data Problem { message: Text }
pub data BadLine { number: Int, message: Text }

// Adds every line's ballots and returns how many there were. If any line is wrong, it adds none.
pub fn add_lines(edit contest: Contest, text: Str) -> Int {
  claim if fails { identical(contest, old contest) }
  claim if succeeds { contest.all_ballots() == old contest.all_ballots() + result }
  claim contest.candidates == old contest.candidates and contest.decisions == old contest.decisions
  claim contest.title == old contest.title and contest.settings == old contest.settings

  // It takes nothing from the ballots that were already there.
  claim every marks: List<Mark> {
    (contest.ballots.get(marks) else 0) >= (old contest.ballots.get(marks) else 0)
  }

  roll = contest.candidates.map(Entry.of)
  var updated = contest, added = 0
  for index, line in text.lines() {
    if unicode.trim(line).is_empty() { continue }
    added += add_line(edit updated, roll, line) catch e {
      message = match e {
        Problem(problem) => problem.message
        Refusal(refusal) => Text(refusal.message)
      }

      fail BadLine { number: index + 1, message }
    }
  }

  contest = updated
  added
}

fn add_line(edit contest: Contest, roll: [Entry], line: Str) -> Int {
  (size, choices) = split_size(roll, line)
  var marks = List<Mark>()
  if not unicode.trim(choices).is_empty() {
    for name in choices.split('>') { marks.push(read_mark(roll, unicode.trim(name))) }
  }

  if marks.size > max_ranks { fail Refusal.too_many_ranks }
  contest.add_ballots(without_end_skips(marks), size)
  size
}

// A line that doesn't begin with a number is one ballot. A name can have a number and a colon in it
// too, as "2001: Odyssey" does, so a line that makes sense both ways is refused.
fn split_size(roll: [Entry], line: Str) -> (StackSize, Str) {
  start = line.cut('>').0
  (before, some(after)) = start.cut(':') else return (1, line)
  if before.bytes.all(byte => not byte.is_digit()) { return (1, line) }

  written = unicode.trim(before)
  size = read_size(written)
  if not called(roll, look_of(start)).is_empty() {
    could_be_number = size is not none and (unicode.trim(after).is_empty() or is_known(roll, after))
    if not could_be_number { return (1, line) }
    message = "“{written}” could be a number of ballots or part of a name. For one ballot, begin "
      + "with “1: {unicode.trim(start)}”."
    fail Problem { message }
  }

  if size is some(ballots) { return (ballots, line[before.size + 1..]) }
  fail Problem { message: not_a_size(written) }
}

pub fn not_a_size(written: Str) -> Text {
  "“{written}” isn't a whole number from 1 to {max_stack.with_commas()}."
}

pub fn read_size(written: Str) -> StackSize? {
  number = try written.replace(",", "").to_int()

  // Commas have to be in their places, so that "1,5" isn't taken for fifteen.
  if written.has(',') and number.with_commas() != written { return none }
  StackSize.of(number)
}

// A candidate, with the look of their name and of each word in it.
pub type Entry { id: Id, name: Text, look: Text, words: List<Text> }
  claim @look == look_of(@name)
  claim every word in @words { is_word_of(word, @look) }

spec fn is_word_of(word: Str, look: Str) -> Bool {
  has_letter_or_digit(word)
    and any part in unicode.words(look) { word == part or word == without_punctuation(part) }
}

fn without_punctuation(word: Str) -> Str {
  unicode.trim_where(word, unicode.is_punctuation_or_symbol)
}

// A word counts with or without the punctuation around it, so "Lee" fits "Ann Lee, Jr.". It never
// ends in a colon, since "2:" is two blank ballots even if "Option 2: Pool" is running.
pub fn Entry.of(candidate: Candidate) -> Entry {
  claim result.id == candidate.id and result.name == candidate.name

  look = look_of(candidate.name)
  written = unicode.words(look).map(word => Text(word))
  bare = written.map(word => Text(without_punctuation(word)))
  words = (written + bare).filter(word => has_letter_or_digit(word) and not word.ends_with(":"))
  Entry { id: candidate.id, name: candidate.name, look, words }
}

// Those whose whole name this is, or else those who have it as one word of theirs.
fn called(roll: [Entry], look: Str) -> List<Entry> {
  whole = roll.filter(entry => entry.look == look)
  if whole.is_empty() { roll.filter(entry => entry.words.has(look)) } else { whole }
}

table mark_for_word(look: Str) -> Mark? {
  "overvote"               => :overvote
  "skipped" or "undervote" => :skipped
  else                     => none
}

// Whether it's one of the words for a mark, or fits anyone.
pub fn is_known(roll: [Entry], name: Str) -> Bool {
  look = look_of(name)
  mark_for_word(look) is not none or not called(roll, look).is_empty()
}

pub fn read_mark(roll: [Entry], name: Str) -> Mark {
  // Nobody gets a ballot through a mark that's neither their name nor a word of it.
  claim if succeeds and result is :candidate(id) {
    any entry in roll {
      entry.id == id
        and (look_of(name) == look_of(entry.name) or is_word_of(look_of(name), look_of(entry.name)))
    }
  }

  if name.is_empty() { fail Problem { message: "A name is missing beside a “>”." } }

  look = look_of(name)
  matches = called(roll, look)
  if mark_for_word(look) is some(mark) {
    rival = matches.first() else return mark
    meaning = if mark == :overvote { "an overvote" } else { "a skipped rank" }
    fail Problem { message: "“{name}” could be {meaning} or the candidate {rival.name}." }
  }

  match matches[..] {
    [only] => :candidate(only.id)
    [] => fail Problem { message: "No candidate is called “{name}”." }
    else => fail Problem { message: "“{name}” could be {matches.map(it => it.name).join(" or ")}." }
  }
}
