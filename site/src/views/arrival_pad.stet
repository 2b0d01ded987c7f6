// Lets a pointer or the arrow keys move the arrival over the week's seven rows.
import ../calendar { minutes_a_day, start_of }
import ../state/press
import ../state/trial
import ./double_press

const step = 15
const steps_a_day = minutes_a_day / step

table minutes_for_key(key: Str) -> Int? {
  "ArrowLeft"  => -step
  "ArrowRight" => step
  "ArrowUp"    => -minutes_a_day
  "ArrowDown"  => minutes_a_day
  else         => none
}

fn arrive_under(pointer: PointerEvent) {
  row = (pointer.y / pointer.height * 7.0).floor().to_int_clamped(0, 6)
  column = (pointer.x / pointer.width * F64(steps_a_day)).round().to_int_clamped(0, steps_a_day - 1)
  trial.arrive_at(start_of(trial.monday + row) + column * step)
}

fn put_down(pointer: PointerEvent) {
  if pointer.button != 0 or (press.pointer is some(other) and other != pointer.id) { return }
  press.begin(pointer.id)

  // A finger may only be about to scroll the page.
  if not pointer.touch { arrive_under(pointer) }
}

fn lift(pointer: PointerEvent) {
  if press.pointer != pointer.id { return }
  press.end()
  if pointer.touch { arrive_under(pointer) }
}

// A second click is only known at its mousedown, which comes just after the press has begun.
fn call_off_if_dropped() {
  if double_press.is_dropping { press.call_off() }
}

fn follow_key(key: KeyEvent) {
  if key.key == "Escape" { press.call_off() }
  if key.alt or key.ctrl or key.meta { return }
  if minutes_for_key(key.key) is some(minutes) and trial.arrival is some(arrival) {
    key.prevent_default()
    trial.arrive_at(arrival + minutes)
  }
}

pub view ArrivalPad(children: view(), ...div) {
  <div
    id={press.rows_id}
    role="group"
    tabindex="0"
    aria-label="Days of the week. The arrow keys move the arrival."
    on.pointerdown={put_down(event)}
    on.mousedown={call_off_if_dropped()}
    on.pointermove={if press.pointer == event.id { arrive_under(event) }}
    on.pointerup={lift(event)}
    on.pointercancel={press.call_off()}
    on.keydown={follow_key(event)}
    ...
  >
    children()
  </div>
}
