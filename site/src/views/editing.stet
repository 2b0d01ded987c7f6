// What the editors of signs and of holidays share.
import ../beat { Change }
import ../pole { Pole }
import ../state/poles

// An editor keeps the pole and its sign or holiday as it found them, since another tab may change
// or delete either, and a link may open another pole. With no `original`, it makes a new one.
pub data Editing<T> { pole_id: Int, pole: Pole, original: T? }

pub fn begin_editing<T>(take original: T?) -> Editing<T> {
  Editing { pole_id: poles.open_id, pole: poles.pole, original }
}

pub fn Editing.save(self, change: Change) { poles.apply_at(@pole_id, @pole, change) }

// Says what saving would do to another tab's work. The children are the words for when that tab has
// changed the original, which `is_changed_on` finds out from the pole as it is now.
pub view Conflict<T>(editing: Editing<T>, is_changed_on: fn(Pole, T) -> Bool, children: view()) {
  if poles.all.get(editing.pole_id) is some(pole) {
    if editing.original is some(original) and is_changed_on(pole, original) {
      <p class="alert warning" role="alert">children()</p>
    }
  } else {
    <p class="alert warning" role="alert">
      "{editing.pole.name} has been deleted in another tab. Saving here will put it back."
    </p>
  }
}
