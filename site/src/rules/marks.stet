// What voters mark at each rank of a ballot, and how a contest's settings have that read.
import json { Json }
import ./ballots { Id }

pub const max_ranks = 10

// `removed` is where a candidate was struck from between two skips, which it keeps apart.
pub type Mark = candidate(Id) | overvote | skipped | removed

// A candidate is saved as their Id, as earlier versions saved them. The other marks are numbers
// too, so that 100,000 different ballots fit in a browser's storage.
pub Mark is StandIn {
  fn stand_in(self) -> Int {
    match self {
      :candidate(id) => id
      :overvote => -1
      :skipped => -2
      :removed => -3
    }
  }

  fn from_stand_in(take number: Int) -> Mark? {
    match number {
      -1 => :overvote
      -2 => :skipped
      -3 => :removed
      else => :candidate(try Id.of(number))
    }
  }
}

pub table Overvotes | label: Str {
  stop              | "Stops the ballot"
  pass_over         | "Is passed over"
}

pub table Skips | label: Str {
  pass_over     | "Are passed over"
  two_stop      | "Two in a row stop the ballot"
}

pub data Settings is Json { overvotes: Overvotes = :stop, skips: Skips = :pass_over }

// The marks of a voter who ranked these candidates, and made no slip.
pub fn ranked(ids: [Id]) -> List<Mark> { ids.map(id => Mark.candidate(id)) }

// Whether there's no name and no overvote.
pub fn are_blank(marks: [Mark]) -> Bool {
  claim result == every mark in marks { mark is :skipped | :removed }

  marks.all(mark => mark is :skipped | :removed)
}

// Two skips in a row stop a ballot at the second of them.
pub spec fn Settings.stops_at(self, marks: [Mark], rank: Int) -> Bool {
  (@overvotes == :stop and marks[rank] == :overvote)
    or (@skips == :two_stop
      and rank > 0
      and marks[rank - 1] == :skipped
      and marks[rank] == :skipped
      and any later in rank + 1..marks.size { marks[later] is :candidate(_) | :overvote })
}

// The first rank that stops a ballot, or its number of ranks if none does.
pub fn Settings.find_stop(self, marks: [Mark]) -> Size {
  claim result == marks.size or (result < marks.size and @stops_at(marks, result))
  claim every rank in 0..result { not @stops_at(marks, rank) }

  for rank, mark in marks {
    is_stop = match mark {
      :overvote => @overvotes == :stop
      :skipped => @skips == :two_stop
        and rank > 0
        and marks[rank - 1] == :skipped
        and not are_blank(marks[rank + 1..])
      :candidate(_) | :removed => false
    }

    if is_stop { return rank }
  }

  marks.size
}

// The candidates who are marked, in order. A repeated name is passed over.
pub fn choices_in(marks: [Mark]) -> List<Id> {
  claim every id: Id { result.has(id) == marks.has(:candidate(id)) }

  // Nobody is listed twice, or ahead of someone who was marked above them.
  claim every at, id in result {
    any rank in 0..marks.size {
      marks[rank] == :candidate(id)
        and every other: Id {
          result[..at].has(other) == marks[..rank].has(:candidate(other))
        }
        and not marks[..rank].has(:candidate(id))
    }
  }

  var choices = List<Id>()
  for mark in marks {
    if mark is :candidate(id) and not choices.has(id) { choices.push(id) }
  }

  choices
}

// Skips after the last mark are just ranks that the voter didn't use.
pub fn without_end_skips(marks: [Mark]) -> List<Mark> {
  claim result.size <= marks.size and result == marks[..result.size]
  claim are_blank(marks[result.size..])

  last = marks.find_last_where(mark => mark is :candidate(_) | :overvote) else return []
  marks[..last + 1]
}

// How many skips come straight after another.
spec fn double_skips(marks: [Mark]) -> Int {
  claim result >= 0

  if marks.size < 2 { return 0 }
  is_double = marks[marks.size - 2] == :skipped and marks[marks.size - 1] == :skipped
  double_skips(marks[..marks.size - 1]) + if is_double { 1 } else { 0 }
}

// Takes a candidate off a ballot, and closes the gap unless that would join two skips.
pub fn struck(marks: [Mark], id: Id) -> List<Mark> {
  // Every other name and overvote stays, in its order.
  claim result.filter(mark => mark is :candidate(_) | :overvote)
    == marks.filter(mark => mark is :candidate(_) | :overvote and mark != :candidate(id))
  claim result.size <= marks.size

  // It makes no skipped rank, and joins no two.
  claim result.count(mark => mark == :skipped) <= marks.count(mark => mark == :skipped)
  claim double_skips(result) <= double_skips(marks)

  var kept = List<Mark>()
  for rank, mark in marks {
    invariant double_skips(kept) <= double_skips(marks[..rank])
    invariant if kept.last() == :skipped and marks.get(rank) == :skipped {
      rank > 0 and marks[rank - 1] == :skipped
    }

    if mark != :candidate(id) {
      kept.push(mark)
    } else if kept.last() == :skipped and marks.get(rank + 1) == :skipped {
      kept.push(:removed)
    }
  }

  rest = without_end_skips(kept)
  proof a_start_has_no_more(kept, rest.size)
  rest
}

proof fn a_start_has_no_more(marks: [Mark], size: Size) {
  require size <= marks.size
  claim double_skips(marks[..size]) <= double_skips(marks)

  if size < marks.size { a_start_has_no_more(marks[..marks.size - 1], size) }
}
