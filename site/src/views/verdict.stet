// The answer: when staying becomes a violation, and which sign says so.
import ../answer { Answer }
import ../calendar { Minute, clock_time_of, day_of, horizon_days }
import ../holiday
import ../precedence { Curb, Sign }
import ../state/poles
import ../state/trial
import ../stay { Violation }
import ../time_words
import ../wording

pub view Verdict() {
  <section
    class="verdict"
    class.has-holidays={not poles.pole.holidays.is_empty()}
    class.has-grace={poles.pole.grace > 0}
    aria-label="The answer"
    aria-live="polite"
  >
    if trial.answer is some(answer) {
      match answer.outcome {
        :banned(violation) => <Banned curb={poles.curb} violation={violation}/>
        :leave_before(_, violation) => <LeaveBefore
          curb={poles.curb}
          answer={answer}
          violation={violation}
        />
        :no_limit => <NoViolation answer="No limit" detail="No sign makes this vehicle move."/>
        :a_year => <NoViolation answer="A year" detail="That’s as far ahead as this page looks."/>
      }
    } else {
      <Headline lead="When does it arrive?" answer="– : –" detail="Enter a date and a time."/>
    }
  </section>
}

view LeaveBefore(curb: Curb, answer: Answer, violation: Violation) {
  <Headline
    lead="Leave before"
    answer={time_words.clock(clock_time_of(answer.stay_end()))}
    detail={time_words.date_after(day_of(answer.arrival), day_of(answer.stay_end()))}
  />
  <dl>
    <Cause signs={curb.signs} violation={violation}/>
    <Fact name="May stay">{time_words.length(answer.stay_minutes())}</Fact>
    if answer.grace_minutes() > 0 {
      <Fact name="Grace">{time_words.length(answer.grace_minutes())}</Fact>
    }
    <Holidays curb={curb} first={answer.arrival} last={violation.at}/>
  </dl>
}

view Banned(curb: Curb, violation: Violation) {
  <Headline
    lead="In violation on arrival"
    answer="Can’t park"
    detail="This vehicle is banned then."
    is_ban={true}
  />
  <dl>
    <Cause signs={curb.signs} violation={violation}/>
    <Fact name="May park from">
      if stay.next_opening(curb, trial.vehicle, violation.at) is some(opening) {
        <button class="link" on.click={trial.arrive_at(opening)}>
          {time_words.moment(opening)}
        </button>
      } else {
        "No time in the next {horizon_days} days"
      }
    </Fact>
    <Holidays curb={curb} first={violation.at} last={violation.at}/>
  </dl>
}

view NoViolation(answer: Str, detail: Str) {
  <Headline lead="May stay" answer={answer} detail={detail}/>
  <dl><Fact name="First violation">"None in the next {horizon_days} days"</Fact></dl>
}

view Holidays(curb: Curb, first: Minute, last: Minute) {
  live found = holiday.between(curb.holidays, day_of(first), day_of(last))

  if not @found.is_empty() {
    <Fact name={if @found.size == 1 { "Holiday" } else { "Holidays" }}>
      {wording.observances(@found)}
    </Fact>
  }
}

view Cause(signs: [Sign], violation: Violation) {
  <Fact name="First violation">{time_words.moment(violation.at)}</Fact>
  <Fact name="Responsible">{wording.source(signs, violation.ruling)}</Fact>
}

view Headline(lead: Str, answer: Str, detail: Str, is_ban: Bool = false) {
  <h2 class.ban={is_ban}>
    <small>{lead}</small>" "<strong>{answer}</strong>" "<span>{detail}</span>
  </h2>
}

view Fact(name: Str, children: view()) {
  <div><dt>{name}</dt><dd>children()</dd></div>
}
