// Matches what's written at one rank, in a pasted line or a sheet, to a candidate or another mark.
// A roll has an Entry for each candidate.
import unicode
import ./ballots { Id }
import ./contest { Candidate }
import ./labels { has_letter_or_digit, look_of }
import ./marks { Mark }

// Why a text can't be read. Whoever catches it says where that text is.
pub data Problem { message: Text }

// A candidate, with the look of their name and of each word in it.
pub type Entry { id: Id, name: Text, look: Text, words: List<Text> }
  claim @look == look_of(@name)
  claim every word in @words { is_word_of(word, @look) }

spec fn is_word_of(word: Str, look: Str) -> Bool {
  has_letter_or_digit(word)
    and any part in unicode.words(look) { word == part or word == without_punctuation(part) }
}

fn without_punctuation(word: Str) -> Str {
  unicode.trim_where(word, unicode.is_punctuation_or_symbol)
}

// A word counts with or without the punctuation around it, so "Lee" fits "Ann Lee, Jr.". It never
// ends in a colon, since "2:" is two blank ballots even if "Option 2: Pool" is running.
pub fn Entry.of(candidate: Candidate) -> Entry {
  claim result.id == candidate.id and result.name == candidate.name

  look = look_of(candidate.name)
  written = unicode.words(look).map(word => Text(word))
  bare = written.map(word => Text(without_punctuation(word)))
  words = (written + bare).filter(word => has_letter_or_digit(word) and not word.ends_with(":"))
  Entry { id: candidate.id, name: candidate.name, look, words }
}

// Those whose whole name this is, or else those who have it as one word of theirs.
fn called(roll: [Entry], look: Str) -> List<Entry> {
  whole = roll.filter(entry => entry.look == look)
  if whole.is_empty() { roll.filter(entry => entry.words.has(look)) } else { whole }
}

table mark_for_word(look: Str) -> Mark? {
  "overvote"               => :overvote
  "skipped" or "undervote" => :skipped
  else                     => none
}

pub fn fits_anyone(roll: [Entry], name: Str) -> Bool { not called(roll, look_of(name)).is_empty() }

// Whether it's one of the words for a mark, or fits anyone.
pub fn is_known(roll: [Entry], name: Str) -> Bool {
  look = look_of(name)
  mark_for_word(look) is not none or not called(roll, look).is_empty()
}

pub fn read_mark(roll: [Entry], name: Str) -> Mark {
  // Nobody gets a ballot through a mark that's neither their name nor a word of it.
  claim if succeeds and result is :candidate(id) {
    any entry in roll {
      entry.id == id
        and (look_of(name) == look_of(entry.name) or is_word_of(look_of(name), look_of(entry.name)))
    }
  }

  look = look_of(name)
  matches = called(roll, look)
  if mark_for_word(look) is some(mark) {
    rival = matches.first() else return mark
    meaning = if mark == :overvote { "an overvote" } else { "a skipped rank" }
    fail Problem { message: "“{name}” could be {meaning} or the candidate {rival.name}." }
  }

  match matches[..] {
    [only] => :candidate(only.id)
    [] => fail Problem { message: "No candidate is called “{name}”." }
    else => fail Problem { message: "“{name}” could be {matches.map(it => it.name).join(" or ")}." }
  }
}
