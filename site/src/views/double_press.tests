import test_tabs { BrowserTab, css, role, wait }
import ../dates { MonthDay }
import ../helpers { mlk_day }
import ../holiday { Holiday }
import ./driver {
  Device, arrival, except_holidays, facts, headline, holidays, move_to_chromium, open_at,
  open_with_holidays,
}

with test_tabs

const new_year = Holiday { name: "New Year's Day", date: :yearly(MonthDay { month: 1, day: 1 }) }
const presidents = Holiday { name: "Presidents' Day", date: :floating(:third, :monday, 2) }

test "a double click removes one holiday" {
  set_time_limit(120s)
  tab = open_with_holidays([new_year, mlk_day, presidents], "2027-01-18", "10:00")
  except_holidays(tab, 4)
  tab.resize(1400, each(2400, 844))
  for down in [5000.0, -100.0] { tab.scroll_by(css(".holidays"), 0, down) }
  tab.double_click("Remove New Year's Day")
  expect holidays(tab) == ["MLK Day", "Presidents' Day"]
  expect headline(tab).starts_with("Leave before 4:00 PM")
    and facts(tab)[1] == "Sign 1: No stopping"
  tab.click("Undo")
  expect holidays(tab) == ["New Year's Day", "MLK Day", "Presidents' Day"]
}

test "a double click that closes the editor leaves the arrival alone" {
  set_time_limit(120s)
  tab = open_at("2027-01-11", "10:00")
  move_to_chromium(tab)
  tab.click("Edit sign 4")
  tab.double_click(each("Save the sign", "Cancel"))
  expect tab.count(css("dialog.editor")) == 0 and arrival(tab) == "2027-01-11 10:00"
  expect headline(tab).starts_with("Leave before 12:00 PM")
  wait(1s)
  tab.click(css("[data-day=Wed]"))
  expect arrival(tab) == "2027-01-13 12:00"
}

// Each presses its steps in turn. The last one removes something, or closes a dialog or a menu.
table Errand       | steps: List<Text> {
  remove_a_sign    | ["Remove sign 1"]
  remove_a_holiday | ["Remove New Year's Day"]
  remove_a_twin    | [css(".holidays li:nth-child(2) [data-tip=Remove]")]
  remove_a_clause  | ["Add a sign", "Add a clause", "Add a clause", "Remove clause 1"]
  remove_a_permit  | ["Edit sign 4", css(".chip:first-of-type .chip-remove")]
  delete_the_pole  | ["Poles", "Delete this pole"]
  open_a_pole      | ["Poles", "Alder Ave & 19th"]
  save_a_sign      | ["Edit sign 4", "Save the sign"]
  cancel_a_sign    | ["Edit sign 4", "Cancel"]
  save_a_holiday   | ["Edit New Year's Day", "Save the holiday"]
  cancel_a_holiday | ["Add a holiday", "Cancel"]
  save_a_name      | ["Poles", "Rename this pole…", "Save"]
  close_the_link   | ["Share", "Close"]
}

type Pointer = mouse | finger

// Returns what the page shows, once the errand's last step has been pressed once or twice.
fn outcome(errand: Errand, pointer: Pointer, is_double: Bool) -> Text {
  device = Device {
    browser: "{is_double}",
    window: if pointer == :finger { (390, 844) } else { (1280, 800) },
    has_touch_screen: pointer == :finger,
  }

  listed: List<Holiday> = [new_year, mlk_day, mlk_day, presidents]
  tab = open_with_holidays(listed, "2027-03-01", "09:00", device: device)
  move_to_chromium(tab)
  last = errand.steps.size - 1
  for step in errand.steps[..last] { tab.click(step) }

  // At the page's very end, a list that shrinks moves down, and the next row misses the pointer.
  target = errand.steps[last]
  tab.hover(target)
  if errand is :remove_a_holiday | :remove_a_twin {
    for down in [5000.0, -100.0] { tab.scroll_by(css(".holidays"), 0, down) }
  }

  wait(1s)
  match pointer {
    :mouse => if is_double { tab.double_click(target) } else { tab.click(target) }
    :finger => {
      box = tab.bounding_box(target)
      for _ in 0..(if is_double { 2 } else { 1 }) {
        tap_at(tab, box.x + box.width / 2.0, box.y + box.height / 2.0)
        wait(150ms)
      }
    }
  }

  // A press hides a tooltip, even if it does nothing else.
  wait(1s)
  tips = tab.texts(role(:tooltip))
  shown = tab.screen().lines().filter(line => not tips.has(line)).join("\n")
  tab.close()
  shown
}

// Taps a point of the window, whatever is there.
fn tap_at(tab: BrowserTab, x: F64, y: F64) {
  front = css(if tab.count(css("dialog[open]")) > 0 { "dialog[open]" } else { "html" })
  box = tab.bounding_box(front)
  tab.finger_down(front, x - box.x, y - box.y)
  tab.finger_up()
}

test "a double press that takes something away does just what a single one does" {
  set_time_limit(5m)
  (errand, pointer) = (each(Errand.all), each(Pointer.all))
  expect outcome(errand, pointer, true) == outcome(errand, pointer, false)
}
