// A press on the week, from start to finish. It begins when a pointer goes down on the rows, and is
// over when that's lifted or the press is called off. The rows keep still for a little longer.
import browser
import page
import time
import ../answer { Answer }
import ./trial

// A press measures these two elements, to which ArrivalPad and Steady give their ids.
pub const rows_id = "week-rows"
pub const page_id = "steady-page"

// It's long enough for the second half of a double click to find the same day.
const linger = 500ms

// Below the first two, the fields say how things stood when it began.
data Press {
  pointer: Int,
  is_over: Bool = false,
  date: trial.ArrivalDate?,
  time_of_day: time.TimeOfDay?,
  answer: Answer?,
  rows_top: F64,
  page_height: F64,
}

// The press for which the rows are keeping still, which may be over.
var latest: Press? = none
live under_way: Press? = if @latest is some(press) and not press.is_over { press } else { none }

// The pointer that's down, if any.
pub live pointer: Int? = @under_way?.pointer

// The answer, except that it doesn't change until a press is over.
pub live settled_answer: Answer? = if @under_way is some(press) {
  press.answer
} else {
  trial.answer
}

// The page's height as the press began, for as long as the rows keep still.
pub live held_height: F64? = @latest?.page_height

// How far the page has been moved down, to keep the rows where they were.
pub var slide = 0.0

pub fn begin(pointer_id: Int) {
  @latest = Press {
    pointer: pointer_id,
    date: trial.date,
    time_of_day: trial.time_of_day,
    answer: trial.answer,
    rows_top: rows_top(),
    page_height: box_of(page_id).height,
  }
}

pub fn end() {
  if edit @latest is some(press) { press.is_over = true }
}

// Puts the arrival's fields back as they were, and leaves the same week showing.
pub fn call_off() {
  before = copy @under_way else return
  end()
  shown = copy trial.monday
  trial.set_date(before.date)
  trial.set_time(before.time_of_day)
  trial.show_week_of(shown)
}

// What's above the rows grows and shrinks with the arrival, so the page slides by as much the other
// way. Scrolling wouldn't do while they're held, since it stops at the ends.
task keep_still {
  restart on trial.arrival, @latest

  press = copy @latest else return
  await next_draw()
  @slide += press.rows_top - rows_top()
  if not press.is_over { return }

  await sleep(linger)
  if @slide != 0.0 { window.scroll_by(top: -@slide, behavior: :instant) }
  @slide = 0.0
  @latest = none
}

// It's measured from the top of the document, so the person can still scroll.
fn rows_top() -> F64 { box_of(rows_id).y + window.scroll_y }

fn box_of(id: Str) -> page.Rect { page.rect("#{id}") else panic("it's always drawn") }
