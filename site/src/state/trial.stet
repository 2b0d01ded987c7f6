// The vehicle and the arrival that an officer is trying.
import locale
import time
import ../calendar { Day, Minute }
import ../clause { Vehicle, VehicleKind }
import ../stay
import ./poles

pub var kind = VehicleKind.car
var permits: List<Text> = []

// Either is none while its field is blank or half typed.
pub var date: time.Date? = calendar.field_date(now())
pub var time_of_day: time.TimeOfDay? = calendar.field_time(now())

// The week that's drawn follows the arrival, and can also be turned without moving that.
pub var monday = calendar.monday_of(calendar.day_of(now()))

pub live vehicle = Vehicle { kind: @kind, permits: @permits }

pub live arrival: Minute? = if @date is some(day) and @time_of_day is some(of_day) {
  calendar.start_of(day.day_number()) + calendar.from_field_time(of_day)
} else {
  none
}

pub live violation: stay.Violation? = if @arrival is some(minute) {
  stay.first_violation(poles.curb, @vehicle, minute)
} else {
  none
}

// When to be gone by, with any grace. It's none just when the violation is.
pub live departure: Minute? = @violation?.departure(poles.curb, @vehicle, poles.pole.grace)

// The minute that this device's clock shows.
pub fn now() -> Minute {
  moment = Clock.now()
  (moment + (locale.utc_offset(moment) else 0s)).ms().floor_div(60_000)
}

pub fn set_kind(chosen: VehicleKind) { @kind = chosen }

pub fn set_permit(permit: Str, is_held: Bool) {
  @permits.retain(other => other != permit)
  if is_held { @permits.push(permit) }
}

pub fn set_date(chosen: time.Date?) {
  @date = chosen
  if chosen is some(day) { show_week_of(day.day_number()) }
}

pub fn set_time(chosen: time.TimeOfDay?) { @time_of_day = chosen }

pub fn arrive_at(minute: Minute) {
  day = calendar.field_date(minute) else return
  set_date(day)
  set_time(calendar.field_time(minute))
}

pub fn show_week_of(day: Day) { @monday = calendar.monday_of(day) }
