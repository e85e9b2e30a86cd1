// Writing a contest to a file, and reading one from a file that anyone may have edited.
import json
import ./contest { Contest, reason_refusal, title_refusal }
import ./labels {
  exhausted_name, looks_like_exhausted, max_name_length, max_reason_length, max_title_length,
  ran_out_name,
}
import ./outcome { Tie }

pub table Flaw | message: Str {
  unreadable   | "It isn't a contest from this page."
  bad_title    | "The title has to have from 1 to {max_title_length} characters."
  bad_name     | "Each name has to have from 1 to {max_name_length} characters, and no “>”."
  pile_name    | "No candidate can be called “{exhausted_name}” or “{ran_out_name}”."
  same_names   | "Two candidates have the same name."
  bad_reason   | "Each decision has to have a reason, of up to {max_reason_length} characters."
  bad_tie      | "A decision is for a tie that no count could have."
}

pub fn write_contest(contest: Contest) -> Text fails Flaw {
  // Nobody is given a file that has a flaw for which it would be refused, or denied any other.
  claim succeeds == contest.has_good_labels_and_ties()

  if flaw_in(contest) is some(flaw) { fail flaw }
  json.encode(contest)
}

pub fn read_contest(text: Str) -> Contest {
  claim if succeeds { result.has_good_labels_and_ties() }

  contest = json.decode_strict<Contest>(text) catch _ { fail Flaw.unreadable }
  if flaw_in(contest) is some(flaw) { fail flaw }
  contest
}

// Finds the first thing that the forms would have refused.
pub fn flaw_in(contest: Contest) -> Flaw? {
  claim (result is none) == contest.has_good_labels_and_ties()

  if title_refusal(contest.title) is not none { return :bad_title }
  for at, candidate in contest.candidates {
    invariant every checked in contest.candidates[..at] {
      contest.is_good_name(checked.id, checked.name)
    }

    refusal = contest.name_refusal(candidate.id, candidate.name) else continue
    return match refusal {
      :reserved_name => :pile_name
      :name_taken => :same_names
      else => :bad_name
    }
  }

  for decision in contest.decisions {
    if reason_refusal(decision.reason) is not none { return :bad_reason }
    if not could_happen(decision.tie) { return :bad_tie }
  }

  none
}

fn could_happen(tie: Tie) -> Bool {
  for i in 1..tie.candidates.size {
    if tie.candidates[i - 1] >= tie.candidates[i] { return false }
  }

  tie.candidates.size >= 2 and tie.votes >= 0
}
