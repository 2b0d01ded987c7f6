import time
import ./calendar { Minute, Weekday }
import ./schedule { Schedule }

pub const weekdays: List<Weekday> = [:monday, :tuesday, :wednesday, :thursday, :friday]
pub const always = Schedule { days: Weekday.all }

// Reads a time such as "2027-01-11 09:30", which is a Monday.
pub fn at(text: Str) -> Minute {
  moment = time.parse("{text.replace(" ", "T")}:00Z") else panic("not a time")
  moment.ms() / 60_000
}

pub fn hours(days: [Weekday], start: Int, end: Int) -> Schedule {
  Schedule { days, start: start * 60, end: end * 60 }
}
