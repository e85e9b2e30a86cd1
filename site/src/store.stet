// The contest, which is saved in the browser. Every change to it can be undone.
import storage
import extra/undo
import ./examples { Example }
import ./rules/contest { Contest }

// Each step is a whole copy of the contest.
const undo_steps = 100

var history = undo.History<Contest>.new(max_steps: undo_steps)

// Undoing past another tab's change would erase it.
live saved =
  storage.slot("contest", Example.comeback.contest(), on.outside_change: @history.clear())

pub live contest = @saved.value
pub live count = @contest.count()
pub live can_undo = @history.can_undo()
pub live can_redo = @history.can_redo()
pub live is_unreadable = @saved.is_unreadable

pub fn change<E>(make_change: pure fn(edit Contest) fails E) fails E {
  before = @saved.change(it => {
    was = copy it
    make_change(edit it)
    was
  })

  if before != @contest { @history.record(before) }
}

pub fn replace_with(other: Contest) { change(it => it = other) }

pub fn undo() {
  var restored = copy @contest
  if @history.undo(edit restored) { @saved.set(restored) }
}

pub fn redo() {
  var restored = copy @contest
  if @history.redo(edit restored) { @saved.set(restored) }
}
