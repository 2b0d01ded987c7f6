// Lets a pointer or the arrow keys move the arrival over the week's seven rows.
import time
import ../calendar { minutes_a_day, start_of }
import ../state/trial
import ./double_press

const step = 15
const steps_a_day = minutes_a_day / step

// It keeps the fields as they were, to put them back if the drag is called off.
data Drag { pointer: Int, date: trial.ArrivalDate?, time_of_day: time.TimeOfDay? }

table minutes_for_key(key: Str) -> Int? {
  "ArrowLeft"  => -step
  "ArrowRight" => step
  "ArrowUp"    => -minutes_a_day
  "ArrowDown"  => minutes_a_day
  else         => none
}

fn arrive_under(pointer: PointerEvent) {
  row = (pointer.y / pointer.height * 7.0).floor().to_int_clamped(0, 6)
  column = (pointer.x / pointer.width * F64(steps_a_day)).round().to_int_clamped(0, steps_a_day - 1)
  trial.arrive_at(start_of(trial.monday + row) + column * step)
}

pub view ArrivalPad(children: view(), on.begin, on.end, ...div) {
  var drag: Drag? = none

  fn begin(pointer: PointerEvent) {
    if pointer.button != 0 or (@drag is some(other) and other.pointer != pointer.id) { return }
    @drag = Drag { pointer: pointer.id, date: trial.date, time_of_day: trial.time_of_day }
    on.begin()

    // A finger may only be about to scroll the page.
    if not pointer.touch { arrive_under(pointer) }
  }

  fn finish(pointer: PointerEvent) {
    if @drag?.pointer != pointer.id { return }
    @drag = none
    on.end()
    if pointer.touch { arrive_under(pointer) }
  }

  fn call_off() {
    before = @drag.take() else return
    on.end()
    shown = copy trial.monday
    trial.set_date(before.date)
    trial.set_time(before.time_of_day)
    trial.show_week_of(shown)
  }

  // A second click is only known at its mousedown, which comes just after the drag has begun.
  fn call_off_if_dropped() {
    if double_press.is_dropping { call_off() }
  }

  fn press(key: KeyEvent) {
    if key.key == "Escape" { call_off() }
    if key.alt or key.ctrl or key.meta { return }
    if minutes_for_key(key.key) is some(minutes) and trial.arrival is some(arrival) {
      key.prevent_default()
      trial.arrive_at(arrival + minutes)
    }
  }

  <div
    role="group"
    tabindex="0"
    aria-label="Days of the week. The arrow keys move the arrival."
    on.pointerdown={begin(event)}
    on.mousedown={call_off_if_dropped()}
    on.pointermove={if @drag?.pointer == event.id { arrive_under(event) }}
    on.pointerup={finish(event)}
    on.pointercancel={call_off()}
    on.keydown={press(event)}
    ...
  >
    children()
  </div>
}
