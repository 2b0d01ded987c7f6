// Drops the rest of a double click or tap, once its first half has taken away what it pressed.
// Stet does that only for a click on another control, and the week acts before there's any click.
import browser

// A mouse counts its own clicks, by the device's settings. A double tap is known by time and place.
const double_tap_ms = 500.0
const double_tap_pixels = 40.0

var last_click: browser.PointerEvent? = none

// Whether the press that's under way is being dropped.
pub var is_dropping = false

pub view DoublePressGuard() {
  task listen {
    window.on_pointerdown(event => drop_second_tap(event), capture: true)
    window.on_mousedown(event => drop_second_click(event), capture: true)
    window.on_click(event => finish(event), capture: true)
  }
}

fn is_last_target_gone() -> Bool {
  @last_click?.target_element is some(target) and target.get_client_rects().is_empty()
}

fn is_second_tap(press: browser.PointerEvent) -> Bool {
  press.pointer_type != "mouse"
    and @last_click is some(first)
    and press.time_stamp - first.time_stamp < double_tap_ms
    and (press.client_x - first.client_x).abs() <= double_tap_pixels
    and (press.client_y - first.client_y).abs() <= double_tap_pixels
}

fn drop_second_tap(press: browser.PointerEvent) {
  @is_dropping = is_second_tap(press) and is_last_target_gone()
  if @is_dropping { press.stop_propagation() }
}

fn drop_second_click(press: MouseEvent) {
  if press.detail > 1 and is_last_target_gone() { @is_dropping = true }

  // It mustn't move the focus or select a word either.
  if @is_dropping { press.prevent_default() }
}

fn finish(click: browser.PointerEvent) {
  // A key's click has no count.
  if click.detail == 0 { return }
  if @is_dropping {
    click.prevent_default()
    click.stop_propagation()
  } else {
    @last_click = click
  }

  @is_dropping = false
}
