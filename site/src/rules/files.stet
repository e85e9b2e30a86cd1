// Writing a contest to a file, and reading one from a file that anyone may have edited.
import json
import ./contest { Contest }
import ./labels {
  is_label, look_of, looks_like_exhausted, max_name_length, max_reason_length, max_title_length,
}
import ./outcome { Tie }

pub table Flaw | message: Str {
  unreadable   | "It isn't a contest from this page."
  bad_title    | "The title has to have from 1 to 80 characters."
  bad_name     | "Each name has to have from 1 to 40 characters, and no “>”."
  pile_name    | "No candidate can be called “Exhausted” or “Ran out of choices”."
  same_names   | "Two candidates have the same name."
  bad_reason   | "Each decision has to have a reason, of up to 200 characters."
  bad_tie      | "A decision is for a tie that no count could have."
}

pub fn write_contest(contest: Contest) -> Text fails Flaw {
  // Nobody is given a file that has a flaw for which it would be refused, or denied any other.
  claim succeeds == contest.is_as_forms_ask()

  if flaw_in(contest) is some(flaw) { fail flaw }
  json.encode(contest)
}

pub fn read_contest(text: Str) -> Contest {
  claim if succeeds { result.is_as_forms_ask() }

  contest = json.decode_strict<Contest>(text) catch _ { fail Flaw.unreadable }
  if flaw_in(contest) is some(flaw) { fail flaw }
  contest
}

// Finds something that the forms would have refused.
pub fn flaw_in(contest: Contest) -> Flaw? {
  claim (result is none) == contest.is_as_forms_ask()

  if not is_label(contest.title, max_title_length) { return :bad_title }
  for at, candidate in contest.candidates {
    invariant every checked in contest.candidates[..at] { not looks_like_exhausted(checked.name) }

    if not is_label(candidate.name, max_name_length) or candidate.name.has('>') { return :bad_name }
    if looks_like_exhausted(candidate.name) { return :pile_name }
    look = look_of(candidate.name)
    if contest.candidates.any(other => other.id != candidate.id and look_of(other.name) == look) {
      return :same_names
    }
  }

  for decision in contest.decisions {
    if not is_label(decision.reason, max_reason_length) { return :bad_reason }
    if not could_happen(decision.tie) { return :bad_tie }
  }

  none
}

fn could_happen(tie: Tie) -> Bool {
  for i in 1..tie.candidates.size {
    if tie.candidates[i - 1] >= tie.candidates[i] { return false }
  }

  tie.candidates.size >= 2 and tie.votes >= 0
}
