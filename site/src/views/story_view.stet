// The steps that lead to the answer.
import locale
import ../answer { Answer }
import ../calendar { Minute, day_of, days_in_400_years, minutes_a_day }
import ../clause { Vehicle }
import ../precedence { Curb, Sign }
import ../stay { Violation }
import ../story { Step }
import ../time_words
import ../wording
import ./sign_face { tone }

// A long stay shows this many steps at each end, until someone asks for the rest.
const steps_at_each_end = 4

pub view Story(curb: Curb, vehicle: Vehicle, answer: Answer, violation: Violation) {
  var shows_all = false
  live steps = story.steps(curb, vehicle, answer.arrival, violation)
  live folded = if @shows_all { 0 } else { max(@steps.size - 2 * steps_at_each_end, 0) }

  <section class="card story">
    <h2>"How the stay adds up"</h2>
    <ol>
      for i, step in @steps {
        if not (steps_at_each_end <= i < steps_at_each_end + @folded) {
          <StepRow signs={curb.signs} step={step} is_violation={step.start == violation.at}/>
        } else if i == steps_at_each_end {
          <li>
            <button class="link" on.click={@shows_all = true}>
              "Show {@folded.with_noun("more step", "more steps")}"
            </button>
          </li>
        }
      }
    </ol>
    if do_clocks_change(answer.arrival, answer.stay_end()) {
      <p class="alert warning">
        "The clocks change during this stay. Its minutes are counted by the clock face, so allow for the change."
      </p>
    }
  </section>
}

// It looks at each day, since the clocks can change and change back during a long stay.
fn do_clocks_change(arrival: Minute, departure: Minute) -> Bool {
  last = utc_offset(departure)
  for minute in arrival..departure by minutes_a_day {
    if utc_offset(minute) != last { return true }
  }

  false
}

// The device can't be asked about a time after the year 9999, in its own zone or in UTC. The
// calendar repeats, so from that year on it's asked about the same day 400 years before.
fn utc_offset(minute: Minute) -> Duration? {
  is_near_the_end = calendar.date_of(day_of(minute)).year >= 9999
  asked = if is_near_the_end { minute - days_in_400_years * minutes_a_day } else { minute }
  locale.utc_offset(
    try locale.moment_at(try calendar.field_date(asked), calendar.field_time(asked))
  )
}

view StepRow(signs: [Sign], step: Step, is_violation: Bool) {
  <li class="step">
    <time>{time_words.moment(step.start)}</time>
    <i class={if is_violation { "end-mark" } else { tone(step.ruling?.effect) }}></i>
    <strong class.danger={is_violation}>
      if step.ruling is some(ruling) { {wording.source(signs, ruling)} } else { "No sign applies" }
    </strong>
    <span>{step.note.text(signs)}</span>
  </li>
}
