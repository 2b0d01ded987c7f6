import ./dates { Dates }
import ./helpers { always, cleaning, day_at, loading, season, span, two_hours }

expect title(two_hours) == "2 hour parking"
expect title(Clause { ..two_hours, rule: :time_limit(90) }) == "90 minute parking"
expect sign_title(Sign { id: 0, clauses: [loading, cleaning] }) == "Loading zone / Street cleaning"

expect hours(always) == "All day"
expect hours(Schedule { ..always, start: 720 }) == "noon – midnight"

expect days(always) == "Every day"
expect days(two_hours.schedule) == "Mon–Fri"
expect days(cleaning.schedule) == "Alternate Tuesdays"
expect days(Schedule { days: [:sunday] }) == "Sundays"
expect days(Schedule { days: [:sunday], on_holidays: :also }) == "Sundays, and holidays"
expect days(Schedule { ..two_hours.schedule, on_holidays: :except }) == "Mon–Fri, except holidays"
expect days(Schedule { ..cleaning.schedule, days: [], on_holidays: :also }) == "Holidays"

expect days(Schedule { days: [:sunday, :monday, :saturday, :wednesday, :tuesday] })
  == "Mon–Wed, Sat, Sun"

expect days(Schedule { ..cleaning.schedule, days: [:monday, :friday] })
  == "Mon, Fri, alternate weeks"

expect days(Schedule { days: [:friday], weeks: :monthly([:last, :first]) })
  == "1st & last Friday of the month"

expect audience(two_hours) is none
expect audience(loading) == "trucks only, 30 minute limit"
expect audience(Clause { ..cleaning, only_for: :bus }) == "for buses"

expect exceptions(cleaning) is none
expect exceptions(two_hours) == "Except with ZONE A permit"
expect exceptions(Clause { ..two_hours, rule: :permit_only }) == "With ZONE A permit"

fn extent_of(limited_to: Dates) -> Text? { extent(Schedule { ..always, dates: limited_to }) }

expect extent_of(:all_year) is none
expect extent_of(season((12, 1), (3, 31))) == "Dec 1 to Mar 31 each year"
expect extent_of(season((2, 29), (2, 29))) == "Feb 29 each year"
expect extent_of(span("2027-01-20", "2027-01-20")) == "Jan 20, 2027"
expect extent_of(span("2027-01-20", "2027-01-21")) == "Jan 20 to Jan 21, 2027"
expect extent_of(span("2027-12-30", "2028-01-02")) == "Dec 30, 2027 to Jan 2, 2028"

fn cleanings(limited_to: Dates) -> Text {
  dates(Schedule { ..cleaning.schedule, dates: limited_to }, [], day_at("2027-01-11"))
}

expect cleanings(season((4, 1), (11, 30))) == "Apr 6, Apr 20, May 4…"
expect cleanings(season((4, 1), (4, 10))) == "Apr 6…"
expect cleanings(span("2027-01-13", "2027-03-08")) == "Jan 26, Feb 9, Feb 23"
expect cleanings(span("2027-01-13", "2027-03-09")) == "Jan 26, Feb 9, Feb 23…"
expect cleanings(span("2028-01-01", "2028-06-01")) == "Jan 11…"
expect cleanings(span("2026-01-01", "2027-01-11")) == "None in the next 366 days"
