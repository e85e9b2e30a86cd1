// The contest, which is saved in the browser. Every change to it can be undone.
import storage
import extra/undo
import widgets/dialog
import widgets/toasts
import ./examples { Example, is_on_menu }
import ./rules/contest { Contest }
import ./rules/files { flaw_in }

// Each step is a whole copy of the contest.
const undo_steps = 100

var history = undo.History<Contest>.new(max_steps: undo_steps)

// Earlier versions kept the contest here. It's only read, and stands in until the first change.
live earlier = storage.slot("contest", Example.comeback.contest())

// Only this area outlasts a crash of the browser. Undoing past another tab's change would erase it.
live saved =
  storage.slot("contest", @earlier.value, area: :unsent, on.outside_change: @history.clear())

pub live contest = @saved.value
pub live count = @contest.count()
pub live blank_ballots = @contest.blank_ballots()
pub live spoiled_ballots = @contest.spoiled_ballots()
pub live can_undo = @history.can_undo()
pub live can_redo = @history.can_redo()
pub live is_unreadable = @saved.is_unreadable or (@saved.found is none and @earlier.is_unreadable)

// Only an earlier version of the page could have saved a contest that has one.
pub live flaw = flaw_in(@contest)

pub fn change<R: Owned, E>(make_change: pure fn(edit Contest) -> R fails E) -> R fails E {
  (before, answer) = @saved.change(it => {
    was = copy it
    (was, make_change(edit it))
  })

  if before != @contest { @history.record(before) }
  answer
}

// Undo doesn't outlast a reload, so this asks before it replaces anything that someone has entered.
pub fn open(other: Contest) {
  @saved.read_again()
  if other == @contest { return }
  if not is_on_menu(@contest) {
    detail =
      "This browser keeps one contest. To keep this one, first download it from “Enter ballots”."
    if not await dialog.confirm("Replace “{@contest.title}”?", detail: detail, accept: "Replace") {
      return
    }
  }

  change(it => it = other)
  toasts.show("Opened “{other.title}”. Undo brings back the one before.")
}

// Undo and Redo replace the whole contest, so they first look for a change from another tab that
// this one hasn't been told of yet. Finding one clears the history.
pub fn undo() {
  @saved.read_again()
  var restored = copy @contest
  if @history.undo(edit restored) { @saved.set(restored) }
}

pub fn redo() {
  @saved.read_again()
  var restored = copy @contest
  if @history.redo(edit restored) { @saved.set(restored) }
}
