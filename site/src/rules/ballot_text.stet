// Ballots as people type or paste them, with a line such as "120: Okafor > Reyes" for each stack.
import unicode
import ./ballots { StackSize }
import ./contest { Contest, Refusal }
import ./marks { Mark, max_ranks, without_end_skips }
import ./roll { Entry, Problem, fits_anyone, is_known, read_mark }
import ./sizes { not_a_size, read_size }

pub data BadLine { number: Int, message: Text }

// Adds every line's ballots and returns how many there were. If any line is wrong, it adds none.
pub fn add_lines(edit contest: Contest, text: Str) -> Int {
  claim if fails { identical(contest, old contest) }
  claim if succeeds { contest.all_ballots() == old contest.all_ballots() + result }
  claim contest.candidates == old contest.candidates and contest.decisions == old contest.decisions
  claim contest.title == old contest.title and contest.settings == old contest.settings

  // It takes nothing from the ballots that were already there.
  claim every marks: List<Mark> {
    (contest.ballots.get(marks) else 0) >= (old contest.ballots.get(marks) else 0)
  }

  roll = contest.candidates.map(Entry.of)
  var updated = contest, added = 0
  for index, line in text.lines() {
    if unicode.trim(line).is_empty() { continue }
    added += add_line(edit updated, roll, line) catch e {
      message = match e {
        Problem(problem) => problem.message
        Refusal(refusal) => Text(refusal.message)
      }

      fail BadLine { number: index + 1, message }
    }
  }

  contest = updated
  added
}

fn add_line(edit contest: Contest, roll: [Entry], line: Str) -> Int {
  (size, choices) = split_size(roll, line)
  var marks = List<Mark>()
  if not unicode.trim(choices).is_empty() {
    for choice in choices.split('>') {
      name = unicode.trim(choice)
      if name.is_empty() { fail Problem { message: "A name is missing beside a “>”." } }
      marks.push(read_mark(roll, name))
    }
  }

  if marks.size > max_ranks { fail Refusal.too_many_ranks }
  contest.add_ballots(without_end_skips(marks), size)
  size
}

// A line that doesn't begin with a number is one ballot. A name can have a number and a colon in it
// too, as "2001: Odyssey" does, so a line that makes sense both ways is refused.
fn split_size(roll: [Entry], line: Str) -> (StackSize, Str) {
  start = line.cut('>').0
  (before, some(after)) = start.cut(':') else return (1, line)
  if before.bytes.all(byte => not byte.is_digit()) { return (1, line) }

  written = unicode.trim(before)
  size = read_size(written)
  if fits_anyone(roll, start) {
    could_be_number = size is not none and (unicode.trim(after).is_empty() or is_known(roll, after))
    if not could_be_number { return (1, line) }
    message = "“{written}” could be a number of ballots or part of a name. For one ballot, begin "
      + "with “1: {unicode.trim(start)}”."
    fail Problem { message }
  }

  if size is some(ballots) { return (ballots, line[before.size + 1..]) }
  fail Problem { message: not_a_size(written) }
}
