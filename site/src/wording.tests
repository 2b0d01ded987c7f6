import ./helpers { always, cleaning, loading, two_hours }

expect title(two_hours) == "2 hour parking"
expect title(Clause { ..two_hours, rule: :time_limit(90) }) == "90 minute parking"
expect sign_title(Sign { id: 0, clauses: [loading, cleaning] }) == "Loading zone / Street cleaning"

expect hours(always) == "All day"
expect hours(Schedule { ..always, start: 720 }) == "noon – midnight"

expect days(always) == "Every day"
expect days(two_hours.schedule) == "Mon–Fri"
expect days(cleaning.schedule) == "Alternate Tuesdays"
expect days(Schedule { days: [:sunday] }) == "Sundays"

expect days(Schedule { days: [:sunday, :monday, :saturday, :wednesday, :tuesday] })
  == "Mon–Wed, Sat, Sun"

expect days(Schedule { ..cleaning.schedule, days: [:monday, :friday] })
  == "Mon, Fri, alternate weeks"

expect days(Schedule { days: [:friday], weeks: :monthly([:last, :first]) })
  == "1st & last Friday of the month"

expect audience(two_hours) is none
expect audience(loading) == "trucks only, 30 minute limit"
expect audience(Clause { ..cleaning, only_for: :bus }) == "for buses"

expect exceptions(cleaning) is none
expect exceptions(two_hours) == "Except with ZONE A permit"
expect exceptions(Clause { ..two_hours, rule: :permit_only }) == "With ZONE A permit"
