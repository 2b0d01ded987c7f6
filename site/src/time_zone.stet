// Asks this device's time zone whether its clocks change. The rules know nothing of that, and count
// minutes by the clock face.
import locale
import ./calendar { Minute, day_of, days_in_400_years, minutes_a_day }

// It looks at each day, since the clocks can change and change back during a long stay.
pub fn do_clocks_change(arrival: Minute, departure: Minute) -> Bool {
  last = utc_offset(departure)
  for minute in arrival..departure by minutes_a_day {
    if utc_offset(minute) != last { return true }
  }

  false
}

// The device can't be asked about a time after the year 9999, in its own zone or in UTC. The
// calendar repeats, so from that year on it's asked about the same day 400 years before.
fn utc_offset(minute: Minute) -> Duration? {
  is_near_the_end = calendar.date_of(day_of(minute)).year >= 9999
  asked = if is_near_the_end { minute - days_in_400_years * minutes_a_day } else { minute }
  locale.utc_offset(
    try locale.moment_at(try calendar.field_date(asked), calendar.field_time(asked))
  )
}
