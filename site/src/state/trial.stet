// The vehicle and the arrival that an officer is trying.
import locale
import time
import ../answer { Answer, before_grace }
import ../calendar { Day, Minute }
import ../clause { Vehicle, VehicleKind }
import ../stay { Violation }
import ./poles

pub var kind = VehicleKind.car
var permits: List<Text> = []

// A year before 1000 is one that's still being typed.
pub type ArrivalDate = time.Date where it.year >= 1000, "Enter the year in full."

// Either is none while its field is blank, unfinished or impossible.
pub var date: ArrivalDate? = date_at(now())
pub var time_of_day: time.TimeOfDay? = calendar.field_time(now())

// The week that's drawn follows the arrival, and can also be turned without moving that.
pub var monday = calendar.monday_of(calendar.day_of(now()))

pub live vehicle = vehicle_of(@kind)

pub live arrival: Minute? = if @date is some(day) and @time_of_day is some(of_day) {
  calendar.start_of(day.day_number()) + calendar.from_field_time(of_day)
} else {
  none
}

// Every kind's answer is on show, so choosing another kind needs no new search.
live searched: Map<VehicleKind, Answer> = if @arrival is some(minute) {
  Map.of(VehicleKind.all, tried => (tried, before_grace(poles.curb, vehicle_of(tried), minute)))
} else {
  Map()
}

pub live answer: Answer? = answer_for(@kind)
pub live violation: Violation? = @answer?.violation()

// Returns none while there's no arrival.
pub fn answer_for(tried: VehicleKind) -> Answer? {
  @searched.get(tried)?.with_grace(poles.curb, vehicle_of(tried), poles.pole.grace)
}

fn vehicle_of(tried: VehicleKind) -> Vehicle { Vehicle { kind: tried, permits: @permits } }

// The minute that this device's clock shows.
pub fn now() -> Minute {
  moment = Clock.now()
  (moment + (locale.utc_offset(moment) else 0s)).ms().floor_div(60_000)
}

fn date_at(minute: Minute) -> ArrivalDate? { ArrivalDate.of(try calendar.field_date(minute)) }

pub fn set_kind(chosen: VehicleKind) { @kind = chosen }

pub fn set_permit(permit: Str, is_held: Bool) {
  @permits.retain(other => other != permit)
  if is_held { @permits.push(permit) }
}

pub fn set_date(chosen: ArrivalDate?) {
  @date = chosen
  show_week_of_date()
}

fn show_week_of_date() {
  if @date is some(day) { show_week_of(day.day_number()) }
}

pub fn set_time(chosen: time.TimeOfDay?) { @time_of_day = chosen }

pub fn arrive_at(minute: Minute) {
  day = date_at(minute) else return
  set_date(day)
  set_time(calendar.field_time(minute))
}

pub fn show_week_of(day: Day) { @monday = calendar.monday_of(day) }

// These are here because only a var's own file can tie a field to it. A tied field stores none for
// text that's unfinished or impossible, which a handler would never hear of.
pub view DateField(...input) {
  <input type="date" max="9999-12-31" value={edit @date} on.input={show_week_of_date()} .../>
}

pub view TimeField(...input) {<input type="time" value={edit @time_of_day} .../>}
