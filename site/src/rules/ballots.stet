// Ranked ballots, and which pile a ballot belongs in.
import ./marks { Mark, Settings, are_blank, choices_in }

// The chart gives each candidate a color, and more than ten can't be told apart.
pub const max_candidates = 10
pub const max_stack = 10_000_000

// A candidate's number. It says nothing about their place in any list.
pub type Id = Int where 0 <= it < max_candidates

// A condition's message can't use a constant, so this one has to be changed along with max_stack.
pub type StackSize = Int where 1 <= it <= max_stack, "Enter a whole number from 1 to 10,000,000."

// Ballots that are all marked the same way, as one contest's settings read them. `stop` is the rank
// that stops them, or their number of ranks. `ranking` has the candidates before that, once each.
pub data Stack { marks: List<Mark>, stop: Size, ranking: List<Id>, ballots: StackSize }

pub fn Stack.of(marks: [Mark], ballots: StackSize, settings: Settings) -> Stack {
  claim result.marks == marks and result.ballots == ballots

  // It counts for whoever is standing and marked highest, unless something above them stops it.
  claim every standing: List<Id> {
    every id: Id {
      (pile_for(result.ranking, standing) == :candidate(id)) == any rank in 0..marks.size {
        marks[rank] == :candidate(id) and standing.has(id) and every higher in 0..rank {
          not settings.stops_at(marks, higher) and not is_for_one_of(marks[higher], standing)
        }
      }
    }
  }

  // Its reason is the first that it meets, and it has no choice left only if nothing stops it.
  claim (result.reason() == :no_choice_left)
    == every rank in 0..marks.size { not settings.stops_at(marks, rank) }
  claim (result.reason() == :overvote) == any rank in 0..marks.size {
    marks[rank] == :overvote
      and settings.stops_at(marks, rank)
      and every higher in 0..rank { not settings.stops_at(marks, higher) }
  }

  // It's exactly one of valid, blank and spoiled.
  claim result.is_valid() == any rank in 0..marks.size {
    marks[rank] is :candidate(_)
      and every higher in 0..rank { not settings.stops_at(marks, higher) }
  }

  claim result.is_blank() == every mark in marks { mark is :skipped | :removed }
  claim [result.is_valid(), result.is_blank(), result.is_spoiled()].count(it => it) == 1

  stop = settings.find_stop(marks)
  Stack { marks, stop, ranking: choices_in(marks[..stop]), ballots }
}

spec fn is_for_one_of(mark: Mark, ids: [Id]) -> Bool { mark is :candidate(id) and ids.has(id) }

// Where a ballot lies during a round. It's exhausted once everyone in its ranking is out.
pub type Pile = candidate(Id) | exhausted

// A ballot that can't reach any candidate is set aside before the count, and isn't called
// exhausted.
pub fn Stack.is_valid(self) -> Bool {
  claim result == (@ranking.size > 0)

  not @ranking.is_empty()
}

pub fn Stack.is_blank(self) -> Bool { are_blank(@marks) }

pub fn Stack.is_spoiled(self) -> Bool { not @is_valid() and not @is_blank() }

pub type Reason = overvote | skipped_ranks | no_choice_left

// Why these ballots are exhausted, once they are.
pub fn Stack.reason(self) -> Reason {
  mark = @marks.get(@stop) else return :no_choice_left
  if mark == :overvote { :overvote } else { :skipped_ranks }
}

pub spec fn are_distinct(ids: [Id]) -> Bool {
  every i, a in ids {
    every j, b in ids { i == j or a != b }
  }
}

pub spec fn ballots_of(stacks: [Stack]) -> Int { stacks.sum(stack => Int(stack.ballots)) }

pub fn total(stacks: [Stack]) -> Int {
  claim result == ballots_of(stacks)

  stacks.sum(stack => Int(stack.ballots))
}

// A ballot counts for its highest choice who is still standing.
pub fn pile_for(ranking: [Id], standing: [Id]) -> Pile {
  claim (result is :exhausted) == every choice in ranking { not standing.has(choice) }
  claim if result is :candidate(holder) {
    standing.has(holder) and any rank in 0..ranking.size {
      ranking[rank] == holder and every higher in 0..rank { not standing.has(ranking[higher]) }
    }
  }

  for choice in ranking {
    if standing.has(choice) { return :candidate(choice) }
  }

  :exhausted
}

pub spec fn ballots_in(pile: Pile, stacks: [Stack], standing: [Id]) -> Int {
  stacks.sum(stack => if pile_for(stack.ranking, standing) == pile {
    Int(stack.ballots)
  } else {
    0
  })
}

pub spec fn exhausted_by(reason: Reason, stacks: [Stack], standing: [Id]) -> Int {
  stacks.sum(
    stack => if pile_for(stack.ranking, standing) == :exhausted and stack.reason() == reason {
      Int(stack.ballots)
    } else {
      0
    }
  )
}

test "a ballot skips everyone who has been eliminated" {
  expect pile_for([2, 0, 3, 1], [0, 1, 2, 3]) == :candidate(2)
  expect pile_for([2, 0, 3, 1], [1, 3]) == :candidate(3)
  expect pile_for([2, 0], [1, 3]) == :exhausted
}
