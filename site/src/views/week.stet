// The week as this vehicle finds it, with a row for each day and its stay laid on top.
import icons { Icon }
import ../answer { Answer }
import ../calendar { Day, Minute, day_of, minutes_a_day, monday_of, start_of }
import ../holiday
import ../precedence { Sign }
import ../state/poles
import ../state/press
import ../state/trial
import ../time_words
import ../timeline { Period }
import ../wording
import ./arrival_pad { ArrivalPad }
import ./sign_face { tone, vehicle_icon }

pub view Week() {
  <section class="card week" aria-label="The week">
    <Heading/>
    <div class="hours" aria-hidden="true">
      for hour in 0..24 by 3 {
        <span>{time_words.clock(hour * 60).replace(":00", "")}</span>
      }
    </div>
    <ArrivalPad class="days">
      for offset in 0..7 { <DayRow day={trial.monday + offset}/> }
    </ArrivalPad>
    <ul class="key">
      <li><i class="tone-banned"></i>"Banned"</li>
      <li><i class="tone-limited"></i>"Time limit"</li>
      <li><i class="tone-open"></i>"Unrestricted"</li>
      <li><i class="key-stay"></i>"This stay"</li>
      <li class="hint">"Press or drag on the week to move the arrival."</li>
    </ul>
  </section>
}

view Heading() {
  live sunday = trial.monday + 6
  live dates = "{time_words.month_and_day(trial.monday)} – {time_words.month_and_day(@sunday)}"

  <header>
    <h2>
      "{@dates}, {calendar.date_of(@sunday).year} "<small>"for this {trial.kind.name}"</small>
    </h2>
    // A link that comes or goes can wrap the heading, so the links wait until a press is over.
    if press.settled_answer is some(answer) {
      <WeekLink minute={answer.arrival} label="Show the arrival"/>
      if answer.outcome is :leave_before(_, violation) {
        <WeekLink minute={violation.at} label="Show the violation"/>
      }
    }
    <button
      class="icon ghost"
      aria-label="Previous week"
      on.click={trial.show_week_of(trial.monday - 7)}
    >
      <Icon name={icons.chevron_left}/>
    </button>
    <button
      class="icon ghost"
      aria-label="Next week"
      on.click={trial.show_week_of(trial.monday + 7)}
    >
      <Icon name={icons.chevron_right}/>
    </button>
  </header>
}

// It's only there while the minute is in another week.
view WeekLink(minute: Minute, label: Str) {
  if monday_of(day_of(minute)) != trial.monday {
    <button class="small" on.click={trial.show_week_of(day_of(minute))}>{label}</button>
  }
}

// How much of a row's width these minutes take.
fn percent(minutes: Int) -> F64 { F64(minutes) * 100.0 / F64(minutes_a_day) }

view DayRow(day: Day) {
  live weekday = calendar.weekday_of(day)
  live periods = timeline.periods(poles.curb, trial.vehicle, start_of(day), start_of(day + 1))
  live holidays = holiday.between(poles.pole.holidays, day, day)

  <div class="day" data-day={@weekday.short}>
    <h3>"{@weekday.short} "<span>"{calendar.date_of(day).day}"</span></h3>
    if not @holidays.is_empty() {
      <p class="holiday">{@holidays.map(seen => seen.name).join(", ")}</p>
    }
    <div class="track">
      for period in @periods { <Block signs={poles.pole.signs} period={period}/> }
    </div>
    if trial.answer is some(answer) { <StayLine day={day} answer={answer}/> }
  </div>
}

view Block(signs: [Sign], period: Period) {
  live hours =
    time_words.hours(calendar.clock_time_of(period.start), calendar.clock_time_of(period.end))
  live description = match period.ruling {
    some(ruling) => "{@hours}: {wording.effect(ruling.effect)} ({wording.source(signs, ruling)})"
    none => "{@hours}: unrestricted"
  }

  <div
    class="block {tone(period.ruling?.effect)}"
    role="img"
    aria-label={@description}
    data-tip={@description}
    style.width="{percent(period.minutes())}%"
  >
    if period.ruling is some(ruling) {
      <b>"{ruling.sign + 1}"</b>
      <span>{wording.short_title(ruling.clause_in(signs), ruling.effect)}</span>
    }
  </div>
}

view StayLine(day: Day, answer: Answer) {
  live start = max(answer.arrival - start_of(day), 0)
  live end = min(answer.stay_end() - start_of(day), minutes_a_day)

  if @start < @end {
    <div
      class="stay"
      class.with-grace={answer.grace_minutes() > 0}
      style.left="{percent(@start)}%"
      style.width="{percent(@end - @start)}%"
    ></div>
  }
  if day_of(answer.arrival) == day {
    <div
      class="pin arrival"
      class.banned={answer.outcome is :banned(_)}
      style.left="{percent(@start)}%"
    >
      <Icon name={vehicle_icon(trial.kind)}/>
    </div>
  }
  if answer.outcome is :leave_before(_, violation) and day_of(violation.at) == day {
    <div class="pin violation" style.left="{percent(violation.at - start_of(day))}%">
      <Icon name={icons.ticket_x}/>
    </div>
  }
}
