// Holds the whole page, and slides it as far as a press says, so that the week's rows keep still.
import ../state/press

// While it's held it doesn't shrink, or a page that's scrolled to its end would be pulled down.
pub view Steady(children: view()) {
  <div
    id={press.page_id}
    class.held={press.held_height is not none}
    style.top="{press.slide}px"
    style.min-height="{press.held_height else 0.0}px"
  >
    children()
  </div>
}
