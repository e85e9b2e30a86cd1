// What became of each mark on one ballot. Its choices are the names in its ranking.
import ./ballots { Stack, pile_for }
import ./bundles { pile_in }
import ./count { Count }
import ./marks { Mark }

pub type ChoiceFate =
  | held         // It counted until that candidate went out.
  | already_out  // That candidate had gone by the time that the ballot reached them.
  | final        // It counts in the last round.
  | unused       // It's below the one that counts in the last round.

pub type MarkFate =
  | choice(ChoiceFate)  // It's a name's first mark, and is before the stop.
  | passed_over         // It's another mark before the stop, and the ballot went past it.
  | not_reached         // It's another mark before the stop, and the ballot never got that far.
  | stopped             // It's the stop, and the ballot got that far.
  | would_stop          // It's the stop, but the ballot still counts for someone.
  | cut_off             // It's after the stop.

// There's one for each choice in the stack's ranking.
pub fn choice_fates(count: Count, stack: Stack) -> List<ChoiceFate> {
  // A choice is said to have counted only if it did, and as already out only if it never did.
  spec standing = count.rounds[count.rounds.size - 1].tally.standing
  claim result.size == stack.ranking.size
  claim every rank, id in stack.ranking {
    has_counted = any round in count.rounds {
      pile_for(stack.ranking, round.tally.standing) == :candidate(id)
    }

    is_reached = every higher in 0..rank { not standing.has(stack.ranking[higher]) }
    match result[rank] {
      :held => is_reached and has_counted and not standing.has(id)
      :already_out => is_reached and not has_counted and not standing.has(id)
      :final => is_reached and standing.has(id)
      :unused => not is_reached
    }
  }

  visited = List.filled_by(count.rounds.size, round => pile_in(count, round, stack))
  resting = visited[count.last_round()]
  reached = stack.ranking.find_where(id => resting == :candidate(id)) else stack.ranking.size
  List.filled_by(stack.ranking.size, rank => {
    if rank > reached { return ChoiceFate.unused }
    if rank == reached { return ChoiceFate.final }
    if visited.has(:candidate(stack.ranking[rank])) {
      ChoiceFate.held
    } else {
      ChoiceFate.already_out
    }
  })
}

// There's one for each mark. `of_choices` is from `choice_fates`, and is empty for a spoiled
// ballot.
pub fn mark_fates(stack: Stack, of_choices: [ChoiceFate]) -> List<MarkFate> {
  require of_choices.size == stack.ranking.size
  claim result.size == stack.marks.size

  // A ballot is said to have stopped only at its stop, and only if it counts for nobody.
  claim every rank, fate in result {
    (fate == :cut_off) == (rank > stack.stop)
      and (fate == :stopped) == (rank == stack.stop and not of_choices.has(:final))
  }

  // A name's first mark says what became of that choice, and no other mark is said to have counted.
  claim every rank, mark in stack.marks {
    if rank < stack.stop and mark is :candidate(id) and not stack.marks[..rank].has(mark) {
      any at, choice in stack.ranking { choice == id and result[rank] == :choice(of_choices[at]) }
    } else {
      result[rank] is not :choice(_)
    }
  }

  // A ballot that still counts for someone hasn't got past their first mark.
  resting = of_choices.find(:final).map(at => Mark.candidate(stack.ranking[at]))
  List.filled_by(stack.marks.size, rank => {
    (mark, before) = (stack.marks[rank], stack.marks[..rank])
    if rank > stack.stop { return MarkFate.cut_off }
    if rank == stack.stop {
      return if resting is none { MarkFate.stopped } else { MarkFate.would_stop }
    }

    if mark is :candidate(id) and not before.has(mark) {
      at = stack.ranking.find(id) else panic("a name before the stop is a choice")
      return MarkFate.choice(of_choices[at])
    }

    if resting is some(holder) and before.has(holder) {
      MarkFate.not_reached
    } else {
      MarkFate.passed_over
    }
  })
}
