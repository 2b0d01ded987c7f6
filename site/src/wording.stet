// The words on a sign.
import time
import ./calendar { Day, Ordinal, Weekday, horizon_days }
import ./clause { Clause, Effect, Limit }
import ./dates { Span }
import ./holiday { Holiday, HolidayDate, Observance }
import ./precedence { Ruling, Sign }
import ./schedule { Schedule }
import ./time_words

pub fn title(clause: Clause) -> Text {
  match clause.rule {
    :time_limit(minutes) => "{limit(minutes)} parking"
    :no_parking => "No parking"
    :no_stopping => "No stopping"
    :street_cleaning => "Street cleaning"
    :permit_only => "Permit parking only"
    :zone(kind, _) => kind.zone_name
    :free_parking => "Free parking"
  }
}

// For a narrow block in the week.
pub fn short_title(clause: Clause, its_effect: Effect) -> Text {
  if its_effect is :limited(minutes) { return "{time_words.length(minutes)} max" }
  match clause.rule {
    :no_stopping => "No stop"
    :street_cleaning => "Cleaning"
    :permit_only => "Permit only"
    :zone(:truck, _) => "Loading"
    else => title(clause)
  }
}

pub fn sign_title(sign: Sign) -> Text { sign.clauses.map(title).join(" / ") }

// "2 hour" or "90 minute"
pub fn limit(minutes: Limit) -> Text {
  (count, unit) = limit_parts(minutes)
  "{count} {unit}"
}

pub fn limit_parts(minutes: Limit) -> (Int, Text) {
  if minutes % 60 == 0 { (minutes / 60, "hour") } else { (minutes, "minute") }
}

pub fn effect(of_clause: Effect) -> Text {
  match of_clause {
    :banned => "banned"
    :limited(minutes) => "{limit(minutes)} limit"
    :allowed => "allowed"
  }
}

pub fn hours(schedule: Schedule) -> Text { time_words.hours(schedule.start, schedule.end) }

// "Mon–Fri, except holidays"
pub fn days(schedule: Schedule) -> Text {
  match schedule.on_holidays {
    :as_usual => usual_days(schedule)
    :except => "{usual_days(schedule)}, except holidays"
    :also if schedule.days.is_empty() => "Holidays"
    :also => "{usual_days(schedule)}, and holidays"
  }
}

fn usual_days(schedule: Schedule) -> Text {
  chosen = Weekday.all.filter(day => schedule.days.has(day))
  names: Text = if chosen is [only] { only.long } else { day_ranges(chosen) }
  plural = if chosen.size == 1 { "{names}s" } else { names }
  match schedule.weeks {
    :weekly if chosen.size == 7 => "Every day"
    :weekly => plural
    :alternate(_) if chosen.size == 1 => "Alternate {plural}"
    :alternate(_) => "{names}, alternate weeks"
    :monthly(ordinals) => {
      labels = Ordinal.all.filter(ordinal => ordinals.has(ordinal)).map(ordinal => ordinal.label)
      "{labels.join(" & ")} {names} of the month"
    }
  }
}

// Three or more days in a row become a range, as in "Mon–Wed, Sat, Sun".
fn day_ranges(chosen: [Weekday]) -> Text {
  var parts = List<Text>(), run_start = 0
  for i, day in chosen {
    if chosen.get(i + 1) is some(next) and Int(next) == Int(day) + 1 { continue }
    if i - run_start >= 2 {
      parts.push("{chosen[run_start].short}–{day.short}")
    } else {
      for single in chosen[run_start..i + 1] { parts.push(single.short) }
    }

    run_start = i + 1
  }

  parts.join(", ")
}

// Says to which dates the schedule is limited, unless it holds all year.
pub fn extent(schedule: Schedule) -> Text? {
  match schedule.dates {
    :all_year => none
    :season(first, last) => {
      start = time_words.in_month(first.month, first.day)
      end = time_words.in_month(last.month, last.day)
      if first == last { "{start} each year" } else { "{start} to {end} each year" }
    }
    :span(Span { first, last }) if first == last => time_words.with_year(last)
    :span(Span { first, last }) if first.year == last.year =>
      "{time_words.in_month(first.month, first.day)} to {time_words.with_year(last)}"
    :span(Span { first, last }) => "{time_words.with_year(first)} to {time_words.with_year(last)}"
  }
}

pub fn holiday_date(date: HolidayDate) -> Text {
  match date {
    :once(only) => time_words.with_year(only)
    :yearly(each_year) => "{time_words.in_month(each_year.month, each_year.day)} each year"
    :floating(ordinal, weekday, month) =>
      "The {ordinal.label} {weekday.long} of {time.month_names[month - 1]}"
  }
}

// "MLK Day (Jan 18), Parade (Jan 26)"
pub fn observances(found: [Observance]) -> Text {
  found.map(seen => "{seen.name} ({time_words.month_and_day(seen.day)})").join(", ")
}

// Says whom the clause is for, unless that's everyone.
pub fn audience(clause: Clause) -> Text? {
  match clause.rule {
    :zone(kind, some(minutes)) => "{kind.plural} only, {limit(minutes)} limit"
    :zone(kind, none) => "{kind.plural} only"
    else => clause.only_for.map(kind => "for {kind.plural}")
  }
}

pub fn exceptions(clause: Clause) -> Text? {
  if clause.except_permits.is_empty() { return none }
  lead = if clause.rule == :permit_only { "With" } else { "Except with" }
  "{lead} {clause.except_permits.join(" or ")} permit"
}

// "trucks, taxis and buses"
pub fn listed(items: [Text]) -> Text {
  if items.size <= 2 { return items.join(" and ") }
  "{items[..items.size - 1].join(", ")} and {items[items.size - 1]}"
}

// "Sign 2: Street cleaning"
pub fn source(signs: [Sign], ruling: Ruling) -> Text {
  "Sign {ruling.sign + 1}: {title(ruling.clause_in(signs))}"
}

// "Jan 12, Jan 26, Feb 9…", with no dots if those are the last.
pub fn dates(schedule: Schedule, holidays: [Holiday], start: Day) -> Text {
  found = schedule.next_days(holidays, start, 4)
  if found.is_empty() { return "None in the next {horizon_days} days" }
  shown = found[..min(found.size, 3)].map(time_words.month_and_day).join(", ")
  is_ending = schedule.dates is :span(span) and span.last.day_number() < start + horizon_days
  if is_ending and found.size <= 3 { shown } else { "{shown}…" }
}
