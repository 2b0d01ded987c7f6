// Why a clause or a holiday can't be saved yet, in the words that its editor shows.

pub table Problem | message: Str {
  no_days         | "Pick at least one day."
  no_ordinals     | "Pick at least one week of the month."
  no_hours        | "Enter both times, or tick All day."
  same_hours      | "The two times are the same. Change one, or tick All day."
  no_permit       | "Name the permit that lets a vehicle park."
  no_such_day     | "That month doesn’t have that day."
  no_date         | "A date is missing, or doesn’t exist."
  backward_dates  | "The last date is before the first."
  no_name         | "Give the holiday a name."
}
