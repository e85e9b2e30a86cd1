// What the staff have entered: the candidates, the ballots and the decisions on ties.
import json { Json }
import unicode
import ./ballots { Id, Stack, StackSize, ballots_of, max_candidates, max_stack, pile_for }
import ./count { Count }
import ./labels {
  fault_in, is_label, look_of, looks_like_exhausted, max_name_length, max_reason_length,
  max_title_length,
}
import ./marks { Mark, Settings, are_blank, max_ranks, struck }
import ./outcome { Decision, Tie }

pub type Name = Text where not it.is_blank()

pub data Candidate is Json { key id: Id, name: Name }

// `ballots` says how many were marked in each way. These claims are also checked whenever a
// contest is read from a file or from storage.
pub type Contest {
  pub readonly title: Text,
  pub readonly candidates: List<Candidate> = [],
  pub readonly ballots: Map<List<Mark>, StackSize> = Map(),
  pub readonly decisions: List<Decision> = [],
  pub readonly settings: Settings = Settings {},
}
  // allow(slow-guard): There are only ten Ids, so a longer list fails at once.
  claim every i, a in @candidates {
    every j, b in @candidates { i == j or a.id != b.id }
  }
  // allow(slow-guard): The inner loops are over at most ten candidates.
  claim every marks, _ in @ballots { marks.size <= max_ranks and names_only(marks, @candidates) }
  // allow(slow-guard): The same goes for this one.
  claim every decision in @decisions { are_known(decision.tie.candidates, @candidates) }
  // With two decisions on one tie, their order in this list would settle it.
  // allow(slow-guard): Decisions are entered by hand, so there are few.
  claim every i, a in @decisions {
    every j, b in @decisions { i == j or a.tie != b.tie }
  }
  // No other change makes a decision or loses one, including any that's added later.
  claim every method except [record, withdraw_decision, remove_candidate] {
    @decisions == old @decisions
  }
  // Nor does any other change how the ballots are read.
  claim every method except [set_settings] { @settings == old @settings }
  // No change makes a contest that would be refused as a file.
  claim every method {
    if old @has_good_labels_and_ties() { @has_good_labels_and_ties() }
  }

pub Contest is Json

// Whether the forms would take its title, names and reasons, and a count could have each of its
// ties. This isn't a claim on the type, since a browser may hold a contest that was opened before
// files were held to it. That one would then be unreadable, and its ballots lost.
pub spec fn Contest.has_good_labels_and_ties(self) -> Bool {
  is_label(@title, max_title_length)
    and (every candidate in @candidates { @is_good_name(candidate.id, candidate.name) })
    and every decision in @decisions {
      is_label(decision.reason, max_reason_length) and decision.tie.is_well_formed()
    }
}

pub spec fn Contest.is_good_name(self, id: Id, name: Str) -> Bool {
  is_label(name, max_name_length)
    and not name.has('>')
    and not looks_like_exhausted(name)
    and every other in @candidates { other.id == id or look_of(other.name) != look_of(name) }
}

pub table Refusal | message: Str {
  no_title        | "Give the contest a title."
  long_title      | "Keep the title to {max_title_length} characters."
  no_name         | "Give the candidate a name."
  long_name       | "Keep the name to {max_name_length} characters."
  reserved_mark   | "A name can't have “>” in it, since that separates the choices on a ballot."
  reserved_name   | "That name is kept for the ballots that are exhausted."
  name_taken      | "Another candidate already has that name."
  field_full      | "A contest can have up to {max_candidates} candidates."
  no_such_person  | "That candidate is no longer in the contest."
  too_many_ranks  | "A ballot can have up to {max_ranks} ranks."
  stack_too_large | "No more than {max_stack.with_commas()} ballots can be marked the same way."
  tie_not_open    | "That tie is no longer waiting for a decision."
  no_reason       | "Say how it was decided, for the record."
  long_reason     | "Keep the reason to {max_reason_length} characters."
}

// These three say why a label would be refused, for the forms and for files alike.
pub fn title_refusal(title: Str) -> Refusal? {
  match try fault_in(title, max_title_length) {
    :blank => :no_title
    :too_long => :long_title
  }
}

pub fn reason_refusal(reason: Str) -> Refusal? {
  match try fault_in(reason, max_reason_length) {
    :blank => :no_reason
    :too_long => :long_reason
  }
}

// `id` is whose name it would be, so it may look like the one that they have.
pub fn Contest.name_refusal(self, id: Id, name: Str) -> Refusal? {
  claim (result is none) == @is_good_name(id, name)

  if fault_in(name, max_name_length) is some(fault) {
    return if fault == :blank { :no_name } else { :long_name }
  }

  if name.has('>') { return :reserved_mark }
  if looks_like_exhausted(name) { return :reserved_name }
  look = look_of(name)
  is_taken = @candidates.any(other => other.id != id and look_of(other.name) == look)
  if is_taken { :name_taken } else { none }
}

fn are_known(ids: [Id], candidates: [Candidate]) -> Bool {
  claim result == every id in ids {
    any candidate in candidates { candidate.id == id }
  }

  ids.all(id => candidates.any(candidate => candidate.id == id))
}

fn names_only(marks: [Mark], candidates: [Candidate]) -> Bool {
  claim result == every mark in marks {
    if mark is :candidate(id) {
      any candidate in candidates { candidate.id == id }
    }
  }

  marks.all(mark => mark is not :candidate(id) or candidates.any(candidate => candidate.id == id))
}

pub fn Contest.new(title: Str) -> Contest { Contest { title } }

pub fn Contest.has(self, id: Id) -> Bool {
  claim result == any candidate in @candidates { candidate.id == id }

  @candidates.any(candidate => candidate.id == id)
}

pub fn Contest.name_of(self, id: Id) -> Text {
  claim every candidate in @candidates { candidate.id != id or result == candidate.name }

  @candidates.first_where(candidate => candidate.id == id)?.name
    else panic("there's no such candidate")
}

// Blank and spoiled ones are included.
pub spec fn Contest.all_ballots(self) -> Int { @ballots.values().sum(n => Int(n)) }

pub fn Contest.stacks(self) -> List<Stack> {
  // There's one stack for each way of marking that was entered, with the number that was entered.
  claim result.size == @ballots.size
  claim every stack: Stack {
    result.has(stack)
      == (@ballots.get(stack.marks) == stack.ballots
        and stack == Stack.of(stack.marks, stack.ballots, @settings))
  }

  @ballots.map((marks, ballots) => Stack.of(marks, ballots, @settings))
}

pub fn Contest.blank_ballots(self) -> Int {
  claim result == @stacks().sum(stack => if stack.is_blank() { Int(stack.ballots) } else { 0 })

  @ballots.map((marks, ballots) => if are_blank(marks) { Int(ballots) } else { 0 }).sum()
}

pub fn Contest.spoiled_ballots(self) -> Int {
  claim result == @stacks().sum(stack => if stack.is_spoiled() { Int(stack.ballots) } else { 0 })

  @ballots
    .map((marks, ballots) => {
      if Stack.of(marks, ballots, @settings).is_spoiled() { Int(ballots) } else { 0 }
    })
    .sum()
}

pub fn Contest.count(self) -> Count? {
  claim (result is none) == every stack in @stacks() { stack.ranking.is_empty() }

  // The count has every candidate, every ballot that can reach one, and every decision.
  claim if result is some(count) {
    count.stacks == @stacks().filter(stack => not stack.ranking.is_empty())
      and (every id: Id { count.rounds[0].tally.standing.has(id) == @has(id) })
      and every round in count.rounds { round.outcome.heeds(@decisions) }
  }

  // No ballot that was entered goes missing, and none is made up.
  claim (result?.valid_ballots() else 0) + @blank_ballots() + @spoiled_ballots() == @all_ballots()

  spec stacks = @stacks()
  prove ballots_of(stacks) == @all_ballots()
  prove every stack in stacks { not (stack.is_valid() and stack.is_blank()) }
  proof each_is_of_one_kind(stacks)
  Count.of(@candidates.map(candidate => candidate.id), @stacks(), @decisions)
}

proof fn each_is_of_one_kind(stacks: [Stack]) {
  require every stack in stacks { not (stack.is_valid() and stack.is_blank()) }
  claim ballots_of(stacks)
    == ballots_of(stacks.filter(stack => stack.is_valid()))
      + stacks.sum(stack => if stack.is_blank() { Int(stack.ballots) } else { 0 })
      + stacks.sum(stack => if stack.is_spoiled() { Int(stack.ballots) } else { 0 })

  if stacks.size > 0 { each_is_of_one_kind(stacks[..stacks.size - 1]) }
}

// In no round does a ballot count for anyone who is out, or who is marked only after its stop.
pub proof fn counts_only_before_its_stop(contest: Contest, round: Size, stack: Stack, id: Id) {
  claim if contest.count() returns some(count)
      and round < count.rounds.size
      and count.stacks.has(stack)
      and pile_for(stack.ranking, count.rounds[round].tally.standing) == :candidate(id) {
    contest.ballots.has(stack.marks)
      and count.rounds[round].tally.standing.has(id)
      and any rank in 0..stack.marks.size {
        stack.marks[rank] == :candidate(id)
          and every higher in 0..rank { not contest.settings.stops_at(stack.marks, higher) }
      }
  }
}

pub fn Contest.set_settings(edit self, settings: Settings) {
  // No ballot's marks change, so going back to the old settings gives back the very same contest.
  claim identical(self, Contest { ..old self, settings })

  @settings = settings
}

pub fn Contest.set_title(edit self, typed: Str) {
  claim identical(self, Contest { ..old self, title: @title })
  claim if fails { @title == old @title } else { @title == unicode.trim(typed) }

  title = unicode.trim(typed)
  if title_refusal(title) is some(refusal) { fail refusal }
  @title = title
}

fn Contest.checked_name(self, id: Id, typed: Str) -> Name {
  name = unicode.trim(typed)
  if @name_refusal(id, name) is some(refusal) { fail refusal }
  name
}

fn Contest.unused_id(self) -> Id? {
  for id in 0..max_candidates {
    if not @has(id) { return id }
  }

  none
}

pub fn Contest.add_candidate(edit self, typed: Str) {
  claim identical(self, Contest { ..old self, candidates: @candidates })
  claim if fails {
    @candidates == old @candidates
  } else {
    @candidates.last() is some(added)
      and added.name == unicode.trim(typed)
      and @candidates == old @candidates + [added]
  }

  id = @unused_id() else fail Refusal.field_full
  @candidates.push(Candidate { id, name: @checked_name(id, typed) })
}

pub fn Contest.rename(edit self, id: Id, typed: Str) {
  // Nobody's votes end up under someone else's name.
  claim identical(self, Contest { ..old self, candidates: @candidates })
  claim @candidates.size == old @candidates.size
  claim every at, was in old @candidates {
    if succeeds and was.id == id {
      @candidates[at].id == id and @candidates[at].name == unicode.trim(typed)
    } else {
      @candidates[at] == was
    }
  }

  at = @candidates.find_where(candidate => candidate.id == id) else fail Refusal.no_such_person
  @candidates[at].name = @checked_name(id, typed)
}

// Strikes the candidate from every ballot. One that had no other mark becomes blank.
pub fn Contest.remove_candidate(edit self, id: Id) {
  claim if fails { identical(self, old self) }
  claim @title == old @title
  claim if succeeds {
    @candidates == old @candidates.filter(candidate => candidate.id != id)
      and @decisions == old @decisions.filter(decision => not decision.tie.candidates.has(id))
  }

  // Nobody loses their ballot, or their other choices.
  claim @all_ballots() == old @all_ballots()
  claim if succeeds {
    every marks, ballots in old @ballots { (@ballots.get(struck(marks, id)) else 0) >= ballots }
  }

  var rest = Contest {
    title: @title,
    candidates: @candidates.filter(candidate => candidate.id != id),
    decisions: @decisions.filter(decision => not decision.tie.candidates.has(id)),
    settings: @settings,
  }

  for marks, ballots in @ballots { rest.add_ballots(struck(marks, id), ballots) }
  self = rest
}

spec fn Contest.can_take(self, marks: [Mark]) -> Bool {
  marks.size <= max_ranks and every id: Id { @has(id) or not marks.has(:candidate(id)) }
}

// Adds to any ballots that are already marked this way.
pub fn Contest.add_ballots(edit self, marks: List<Mark>, more: StackSize) {
  spec has_room = (old @ballots.get(marks) else 0) + more <= max_stack
  claim succeeds == (@can_take(marks) and has_room)
  claim if fails { identical(self, old self) }
  claim if succeeds {
    (@ballots.get(marks) else 0) == (old @ballots.get(marks) else 0) + more
      and @all_ballots() == old @all_ballots() + more
  }

  claim @differs_only_at(marks, old self)

  size = StackSize.of((@ballots.get(marks) else 0) + more) else fail Refusal.stack_too_large
  @set_ballots(marks, size)
}

pub fn Contest.set_ballots(edit self, marks: List<Mark>, size: StackSize) {
  claim succeeds == @can_take(marks)
  claim if fails { identical(self, old self) } else { @ballots.get(marks) == size }
  claim @differs_only_at(marks, old self)

  if not names_only(marks, @candidates) { fail Refusal.no_such_person }
  if marks.size > max_ranks { fail Refusal.too_many_ranks }
  @ballots[marks] = size
}

pub fn Contest.remove_ballots(edit self, marks: List<Mark>) {
  claim not @ballots.has(marks) and @differs_only_at(marks, old self)

  @ballots.retain((other, _) => other != marks)
}

spec fn Contest.differs_only_at(self, marks: List<Mark>, before: Contest) -> Bool {
  identical(self, Contest { ..before, ballots: @ballots }) and every other: List<Mark> {
    other == marks or @ballots.get(other) == before.ballots.get(other)
  }
}

// Only the tie that the count is waiting on can be decided, and only once. It takes a reason.
pub fn Contest.record(edit self, decision: Decision) {
  claim @decisions == if succeeds { old @decisions + [decision] } else { old @decisions }
  claim succeeds
    == (old @count()?.open_tie() == decision.tie and is_label(decision.reason, max_reason_length))
  claim identical(self, Contest { ..old self, decisions: @decisions })

  if reason_refusal(decision.reason) is some(refusal) { fail refusal }
  count = @count() else fail Refusal.tie_not_open
  if count.open_tie() != decision.tie { fail Refusal.tie_not_open }
  prove every id in decision.tie.candidates {
    count.rounds[count.last_round()].tally.standing.has(id)
  }

  @decisions.push(decision)
}

pub fn Contest.withdraw_decision(edit self, tie: Tie) {
  // Every other decision stays in the log, whether or not it still applies.
  claim every decision: Decision {
    @decisions.has(decision) == (old @decisions.has(decision) and decision.tie != tie)
  }

  claim identical(self, Contest { ..old self, decisions: @decisions })

  @decisions.retain(decision => decision.tie != tie)
}
