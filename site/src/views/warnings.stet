// The warnings that go with an answer. Those about the signs stand together under it, and the one
// that the clocks change is drawn under the steps.
import ../answer { Answer }
import ../calendar { Minute }
import ../overrides { Override }
import ../precedence { Sign }
import ../state/poles
import ../state/trial
import ../stay
import ../time_words
import ../time_zone
import ../wording

pub view Warnings() {
  live start = calendar.start_of(trial.monday)
  live end = @start + stay.horizon
  live ahead = overrides.find(poles.curb, trial.vehicle, @start, @end)
  live bans = if trial.arrival is some(arrival) {
    overrides.with_bans_in_stay(
      @ahead.bans_set_aside, poles.curb, trial.vehicle, arrival, poles.pole.grace,
    )
  } else {
    @ahead.bans_set_aside
  }

  live others = overrides.other_kinds_with_a_ban_set_aside(poles.curb, trial.vehicle, @start, @end)

  if poles.pole.lacks_holidays() {
    <p class="alert warning no-holidays">
      "A sign mentions holidays, but this pole lists no holidays. Add them under the pole."
    </p>
  }
  if not @bans.is_empty() {
    <OverrideList
      class="set-aside"
      aria-label="Bans that are set aside"
      signs={poles.pole.signs}
      listed={@bans}
      verb="lets this {trial.kind.name} park during"
      remedy="If a ban should hold, drag its sign higher."
    />
  }
  if not @others.is_empty() {
    <p class="alert warning other-kinds">
      "A ban is set aside for {wording.listed(@others.map(kind => kind.plural))}. "
      "Choose that kind of vehicle to see which."
    </p>
  }
  if not @ahead.limits_outranked.is_empty() {
    <OverrideList
      class="outranked"
      aria-label="Limits that are outranked"
      signs={poles.pole.signs}
      listed={@ahead.limits_outranked}
      verb="outranks"
      remedy="If a shorter limit should hold, drag its sign higher."
    />
  }
}

view OverrideList(signs: [Sign], listed: Map<Override, Minute>, verb: Str, remedy: Str, ...ul) {
  <ul class="alert warning overrides" ...>
    for override, minute in listed {
      <li>
        <b>{wording.source(signs, override.winner)}</b>
        " {verb} "
        <b>{wording.source(signs, override.loser)}</b>
        ", as on {time_words.moment(minute)}."
      </li>
    }
    <li>{remedy}</li>
  </ul>
}

pub view ClockChangeWarning(answer: Answer) {
  if time_zone.do_clocks_change(answer.arrival, answer.stay_end()) {
    <p class="alert warning clock-change">
      "The clocks change during this stay. Its minutes are counted by the clock face, so allow for the change."
    </p>
  }
}
