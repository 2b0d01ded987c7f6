// Keeps the week's rows still under a press. What's above them grows and shrinks with the arrival,
// so the page slides by as much the other way. Scrolling wouldn't do, since it stops at the ends.
import browser
import page
import ../state/trial

// The rows stay a little longer, so that the second half of a double click finds the same day.
const linger = 500ms

data Hold { rows_top: F64, page_height: F64, is_pressed: Bool }

var held: Hold? = none
var slide = 0.0

fn box_of(selector: Str) -> page.Rect { page.rect(selector) else panic("it's always drawn") }

// It's measured from the top of the document, so the person can still scroll.
fn rows_top() -> F64 { box_of(".days").y + window.scroll_y }

pub fn hold() {
  @held = Hold { rows_top: rows_top(), page_height: box_of(".steady").height, is_pressed: true }
}

pub fn let_go() {
  if edit @held is some(current) { current.is_pressed = false }
}

task keep_still {
  restart on trial.arrival, @held

  current = copy @held else return
  await next_draw()
  @slide += current.rows_top - rows_top()
  if current.is_pressed { return }

  await sleep(linger)
  if @slide != 0.0 { window.scroll_by(top: -@slide, behavior: :instant) }
  @slide = 0.0
  @held = none
}

// While it's held it doesn't shrink, or a page that's scrolled to its end would be pulled down.
pub view Steady(children: view()) {
  <div
    class="steady"
    class.held={@held is not none}
    style.top="{@slide}px"
    style.min-height="{@held?.page_height else 0.0}px"
  >
    children()
  </div>
}
