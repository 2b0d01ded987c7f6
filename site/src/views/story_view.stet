// The steps that lead to the answer, with the warning under them if the clocks change meanwhile.
import ../answer { Answer }
import ../clause { Vehicle }
import ../precedence { Curb, Sign }
import ../stay { Violation }
import ../story { Step }
import ../time_words
import ../wording
import ./sign_face { tone }
import ./warnings { ClockChangeWarning }

// A long stay shows this many steps at each end, until someone asks for the rest.
const steps_at_each_end = 4

pub view Story(curb: Curb, vehicle: Vehicle, answer: Answer, violation: Violation) {
  var shows_all = false
  live steps = story.steps(curb, vehicle, answer.arrival, violation)
  live folded = if @shows_all { 0 } else { max(@steps.size - 2 * steps_at_each_end, 0) }

  <section class="card story">
    <h2>"How the stay adds up"</h2>
    <ol>
      for i, step in @steps {
        if not (steps_at_each_end <= i < steps_at_each_end + @folded) {
          <StepRow signs={curb.signs} step={step} is_violation={step.start == violation.at}/>
        } else if i == steps_at_each_end {
          <li>
            <button class="link" on.click={@shows_all = true}>
              "Show {@folded.with_noun("more step", "more steps")}"
            </button>
          </li>
        }
      }
    </ol>
    <ClockChangeWarning answer={answer}/>
  </section>
}

view StepRow(signs: [Sign], step: Step, is_violation: Bool) {
  <li class="step">
    <time>{time_words.moment(step.start)}</time>
    <i class={if is_violation { "end-mark" } else { tone(step.ruling?.effect) }}></i>
    <strong class.danger={is_violation}>
      if step.ruling is some(ruling) { {wording.source(signs, ruling)} } else { "No sign applies" }
    </strong>
    <span>{step.note.text(signs)}</span>
  </li>
}
