// The saved poles, the one that this tab has open, and the changes that it can undo.
import storage
import extra/undo { History }
import ../beat { Beat, Change }
import ../pole { Pole }
import ../samples

var history = History<Beat>.new()

// Undo would erase another tab's work, so a change from there ends this tab's history.
live saved = storage.slot("beat", Beat(samples.downtown()), on.outside_change: @history.clear())

pub live open_id = @saved.value.poles.keys()[0]
pub live pole: Pole = @saved.value.poles[@open_id]
pub live is_unreadable = @saved.is_unreadable
pub live can_undo = @history.can_undo()
pub live can_redo = @history.can_redo()

pub fn apply(change: Change) {
  id = copy @open_id
  before = copy @saved.value
  @saved.change(it => it.apply(id, change))
  if @saved.value != before { @history.record(before) }
}

pub fn step_back() {
  var version = copy @saved.value
  if @history.undo(edit version) { @saved.set(version) }
}

pub fn step_forward() {
  var version = copy @saved.value
  if @history.redo(edit version) { @saved.set(version) }
}
