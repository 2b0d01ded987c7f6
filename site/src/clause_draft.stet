// A clause while it's being built from menus. It remembers the menus that its kind doesn't use, and
// may be incomplete.
import time
import ./calendar { ClockTime, Ordinal, Weekday }
import ./clause { Clause, Limit, Rule, VehicleKind }
import ./date_draft { MonthDayDraft, entered_date, of_month_day }
import ./dates { Dates, Span }
import ./problem { Problem }
import ./schedule { OnHolidays, Schedule, Weeks }

pub table Kind    | label: Str {
  time_limit      | "Time limit"
  no_parking      | "No parking"
  no_stopping     | "No stopping"
  street_cleaning | "Street cleaning"
  zone            | "Loading or reserved zone"
  permit_only     | "Permit parking only"
  free_parking    | "Free parking"
}

pub table Repeat | label: Str {
  weekly         | "Every week"
  alternate      | "Alternate weeks"
  monthly        | "Certain weeks of the month"
}

pub table Extent | label: Str {
  all_year       | "All year"
  season         | "A season each year"
  span           | "From one date to another"
}

pub data ClauseDraft {
  kind: Kind = :time_limit,
  limit: Limit = 60,
  reserved_for: VehicleKind = :truck,
  zone_limit: Limit? = 30,
  only_for: VehicleKind? = none,
  days: List<Weekday> = [:monday, :tuesday, :wednesday, :thursday, :friday],
  is_all_day: Bool = false,
  start: time.TimeOfDay? = calendar.field_time(9 * 60),
  end: time.TimeOfDay? = calendar.field_time(18 * 60),
  repeat: Repeat = :weekly,
  is_odd: Bool = false,
  ordinals: List<Ordinal> = [:first, :third],
  on_holidays: OnHolidays = :as_usual,
  extent: Extent = :all_year,
  season_first: MonthDayDraft = MonthDayDraft { month: 12, day: 1 },
  season_last: MonthDayDraft = MonthDayDraft { month: 3, day: 31 },
  first_date: time.Date? = none,
  last_date: time.Date? = none,
  permits: List<Text> = [],
}

// The clause says what the menus that are showing say.
spec fn ClauseDraft.shows(self, clause: Clause) -> Bool {
  shows_rule = match clause.rule {
    :time_limit(limit) => @kind == :time_limit and @limit == limit
    :no_parking => @kind == :no_parking
    :no_stopping => @kind == :no_stopping
    :street_cleaning => @kind == :street_cleaning
    :zone(kind, limit) => @kind == :zone and @reserved_for == kind and @zone_limit == limit
    :permit_only => @kind == :permit_only
    :free_parking => @kind == :free_parking
  }

  shows_rule
    and @shows_schedule(clause.schedule)
    and (@kind == :zone or @only_for == clause.only_for)
    and (@kind == :free_parking or @permits == clause.except_permits)
}

spec fn ClauseDraft.shows_schedule(self, schedule: Schedule) -> Bool {
  shows_hours = if @is_all_day {
    schedule.start == 0 and schedule.end == 0
  } else {
    shows_time(@start, schedule.start) and shows_time(@end, schedule.end)
  }

  shows_hours
    and @days == schedule.days
    and @on_holidays == schedule.on_holidays
    and @shows_dates(schedule.dates)
    and match schedule.weeks {
      :weekly => @repeat == :weekly
      :alternate(is_odd) => @repeat == :alternate and @is_odd == is_odd
      :monthly(ordinals) => @repeat == :monthly and @ordinals == ordinals
    }
}

spec fn ClauseDraft.shows_dates(self, shown: Dates) -> Bool {
  match shown {
    :all_year => @extent == :all_year
    :season(first, last) =>
      @extent == :season and @season_first.shows(first) and @season_last.shows(last)
    :span(span) => @extent == :span and @first_date == span.first and @last_date == span.last
  }
}

spec fn shows_time(field: time.TimeOfDay?, minutes: Int) -> Bool {
  field is some(shown) and shown.hour == minutes / 60 and shown.minute == minutes % 60
}

// Fails with a Problem if something is still missing.
pub fn ClauseDraft.clause(self) -> Clause {
  claim if succeeds { @shows(result) }

  // What was chosen in a menu that's now hidden is left out.
  claim if succeeds and @kind == :zone { result.only_for is none }
  claim if succeeds and @kind == :free_parking { result.except_permits.is_empty() }

  if @kind == :permit_only and @permits.is_empty() { fail Problem.no_permit }
  Clause {
    rule: @rule(),
    schedule: @schedule(),
    only_for: if @kind == :zone { none } else { @only_for },
    except_permits: if @kind == :free_parking { [] } else { @permits },
  }
}

pub fn ClauseDraft.finished(self) -> Clause? {
  some(@clause() catch _ { return none })
}

pub fn ClauseDraft.problem(self) -> Problem? {
  _ = @clause() catch problem { return problem }
  none
}

fn ClauseDraft.rule(self) -> Rule {
  match @kind {
    :time_limit => :time_limit(@limit)
    :no_parking => :no_parking
    :no_stopping => :no_stopping
    :street_cleaning => :street_cleaning
    :zone => :zone(@reserved_for, @zone_limit)
    :permit_only => :permit_only
    :free_parking => :free_parking
  }
}

fn ClauseDraft.schedule(self) -> Schedule {
  if @days.is_empty() and @on_holidays != :also { fail Problem.no_days }
  (start, end) = @hours()
  Schedule { days: @days, start, end, weeks: @weeks(), dates: @dates(), on_holidays: @on_holidays }
}

fn ClauseDraft.hours(self) -> (ClockTime, ClockTime) {
  if @is_all_day { return (0, 0) }
  start = calendar.from_field_time(@start else fail Problem.no_hours)
  end = calendar.from_field_time(@end else fail Problem.no_hours)
  if start == end { fail Problem.same_hours }
  (start, end)
}

fn ClauseDraft.weeks(self) -> Weeks {
  match @repeat {
    :weekly => :weekly
    :alternate => :alternate(@is_odd)
    :monthly if @ordinals.is_empty() => fail Problem.no_ordinals
    :monthly => :monthly(@ordinals)
  }
}

fn ClauseDraft.dates(self) -> Dates {
  match @extent {
    :all_year => :all_year
    :season => :season(@season_first.month_day(), @season_last.month_day())
    :span => {
      (first, last) = (entered_date(@first_date), entered_date(@last_date))
      if last.day_number() < first.day_number() { fail Problem.backward_dates }
      :span(Span { first, last })
    }
  }
}

pub fn of_clause(clause: Clause) -> ClauseDraft {
  claim result.shows(clause)

  var draft = ClauseDraft { only_for: clause.only_for, permits: clause.except_permits }
  draft.set_rule(clause.rule)
  draft.set_schedule(clause.schedule)
  draft.set_dates(clause.schedule.dates)
  draft
}

fn ClauseDraft.set_rule(edit self, rule: Rule) {
  match rule {
    :time_limit(minutes) => (@kind, @limit) = (:time_limit, minutes)
    :no_parking => @kind = :no_parking
    :no_stopping => @kind = :no_stopping
    :street_cleaning => @kind = :street_cleaning
    :zone(kind, limit) => (@kind, @reserved_for, @zone_limit) = (:zone, kind, limit)
    :permit_only => @kind = :permit_only
    :free_parking => @kind = :free_parking
  }
}

fn ClauseDraft.set_schedule(edit self, schedule: Schedule) {
  @days = schedule.days
  @on_holidays = schedule.on_holidays
  @is_all_day = schedule.is_all_day()
  if not @is_all_day {
    @start = calendar.field_time(schedule.start)
    @end = calendar.field_time(schedule.end)
  }

  match schedule.weeks {
    :weekly => @repeat = :weekly
    :alternate(is_odd) => (@repeat, @is_odd) = (:alternate, is_odd)
    :monthly(ordinals) => (@repeat, @ordinals) = (:monthly, ordinals)
  }
}

fn ClauseDraft.set_dates(edit self, shown: Dates) {
  match shown {
    :all_year => @extent = :all_year
    :season(first, last) =>
      (@extent, @season_first, @season_last) = (:season, of_month_day(first), of_month_day(last))
    :span(span) => (@extent, @first_date, @last_date) = (:span, span.first, span.last)
  }
}
