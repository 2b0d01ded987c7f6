// The saved poles, the one that this tab has open, and the changes that it can undo.
import storage
import extra/undo { History }
import widgets/toasts
import ../beat { Beat, Change }
import ../clause { Clause }
import ../holiday { Holiday }
import ../pole { Pole }
import ../samples

var history = History<Beat>.new()

// Undo would erase another tab's work, so a change from there ends this tab's history.
live saved = storage.slot(
  "beat",
  samples.first_beat(),
  from_text: beat.from_save,
  on.outside_change: @history.clear(),
)

// A tab starts at the pole that was last opened, and then keeps to its own choice.
live last_opened = storage.slot("last-opened", 0)
var chosen_id = @last_opened.value

pub live all = @saved.value.poles
pub live open_id = if @all.has(@chosen_id) { @chosen_id } else { @all.keys()[0] }
pub live pole: Pole = @all[@open_id]
pub live curb = @pole.curb()
pub live is_unreadable = @saved.is_unreadable
pub live can_undo = @history.can_undo()
pub live can_redo = @history.can_redo()

pub fn open(id: Int) {
  @chosen_id = id
  @last_opened.set(id)
}

pub fn add(new_pole: Pole) {
  @history.record(@saved.value)
  open(@saved.change(it => it.add(new_pole)))
}

// Opens a pole that someone has sent, and adds it unless it's already here.
pub fn receive(sent: Pole) {
  if @saved.value.find_copy(sent) is some(id) { open(id) } else { add(sent) }
}

// Changes the pole that's open.
pub fn apply(change: Change) {
  id = copy @open_id
  before = copy @saved.value
  @saved.change(it => it.apply(id, change))
  if @saved.value != before { @history.record(before) }
}

// Gives every other pole the open one's holidays, in one change.
pub fn share_holidays() {
  id = copy @open_id
  before = copy @saved.value
  @saved.change(it => it.share_holidays(id))
  if @saved.value != before { @history.record(before) }
}

// Saves a sign to its own pole, and opens that. If it has been deleted, `as_it_was` is put back.
pub fn put_sign(pole_id: Int, take as_it_was: Pole, sign_id: Int?, clauses: [Clause]) {
  if @all.has(pole_id) {
    open(pole_id)
    apply(:put_sign(sign_id, clauses))
  } else {
    as_it_was.put_sign(sign_id, clauses)
    add(as_it_was)
  }
}

// Saves a holiday to its own pole, in the same way.
pub fn put_holiday(pole_id: Int, take as_it_was: Pole, was: Holiday?, holiday: Holiday) {
  if @all.has(pole_id) {
    open(pole_id)
    apply(:put_holiday(was, holiday))
  } else {
    as_it_was.put_holiday(was, holiday)
    add(as_it_was)
  }
}

pub fn step_back() {
  var version = copy @saved.value
  if @history.undo(edit version) { restore(version) }
}

pub fn step_forward() {
  var version = copy @saved.value
  if @history.redo(edit version) { restore(version) }
}

// Opens the pole that this changes, or says that it's gone, so that nothing is undone out of sight.
fn restore(take version: Beat) {
  // A tab may still hold the id of a pole or a sign that's undone, and would take a new one for it.
  version.skip_ids_of(@saved.value)
  if version.changed_since(@saved.value) is some(id) { open(id) }
  for id, removed in @all {
    if not version.poles.has(id) { toasts.show("Removed {removed.name}.") }
  }

  @saved.set(version)
}
