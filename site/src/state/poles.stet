// The saved poles, the one that this tab has open, and the changes that it can undo.
import storage
import extra/undo { History }
import widgets/toasts
import ../beat { Beat, Change }
import ../pole { Pole }
import ../samples

var history = History<Beat>.new()

// Undo would erase another tab's work, so a change from there ends this tab's history.
live saved = storage.slot(
  "beat",
  samples.first_beat(),
  from_text: beat.from_save,
  on.outside_change: @history.clear(),
)

// A tab starts at the pole that was last opened, and then keeps to its own choice.
live last_opened = storage.slot("last-opened", 0)
var chosen_id = @last_opened.value

pub live all = @saved.value.poles
pub live open_id = if @all.has(@chosen_id) { @chosen_id } else { @all.keys()[0] }
pub live pole: Pole = @all[@open_id]
pub live curb = @pole.curb()
pub live is_unreadable = @saved.is_unreadable
pub live can_undo = @history.can_undo()
pub live can_redo = @history.can_redo()

pub fn open(id: Int) {
  @chosen_id = id
  @last_opened.set(id)
}

pub fn add(new_pole: Pole) {
  @history.record(@saved.value)
  open(@saved.change(it => it.add(new_pole)))
}

// Opens a pole that someone has sent, and adds it unless it's already here.
pub fn receive(sent: Pole) {
  if @saved.value.find_copy(sent) is some(id) { open(id) } else { add(sent) }
}

// Changes the pole that's open.
pub fn apply(change: Change) { save((edit kept, id) => kept.apply(id, change)) }

pub fn delete() { save((edit kept, id) => kept.delete(id)) }

// Gives every other pole the open one's holidays.
pub fn share_holidays() { save((edit kept, id) => kept.share_holidays(id)) }

// Saves an edit, which is given the open pole's id, as one step to undo. One that changes nothing
// isn't a step.
fn save(change: fn(edit Beat, Int)) {
  id = copy @open_id
  before = copy @saved.value
  @saved.change(it => change(edit it, id))
  if @saved.value != before { @history.record(before) }
}

// Opens a pole and changes it. If it has been deleted, `as_it_was` is put back with the change.
pub fn apply_at(pole_id: Int, take as_it_was: Pole, change: Change) {
  if @all.has(pole_id) {
    open(pole_id)
    apply(change)
  } else {
    change.apply_to(edit as_it_was)
    add(as_it_was)
  }
}

pub fn step_back() {
  var version = copy @saved.value
  if @history.undo(edit version) { restore(version) }
}

pub fn step_forward() {
  var version = copy @saved.value
  if @history.redo(edit version) { restore(version) }
}

// Opens the pole that this changes, or says that it's gone, so that nothing is undone out of sight.
fn restore(take version: Beat) {
  // A tab may still hold the id of a pole or a sign that's undone, and would take a new one for it.
  version.skip_ids_of(@saved.value)
  if version.changed_since(@saved.value) is some(id) { open(id) }
  for id, removed in @all {
    if not version.poles.has(id) { toasts.show("Removed {removed.name}.") }
  }

  @saved.set(version)
}
