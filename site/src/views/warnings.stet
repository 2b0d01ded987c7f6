// Points out each ban that the order of the signs sets aside for this vehicle, and each other kind
// of vehicle for which it does so. It also points out each limit that a longer one outranks, and
// says when the signs need holidays and have none.
import ../calendar
import ../overrides
import ../state/poles
import ../state/trial
import ../stay
import ../time_words
import ../wording

pub view Warnings() {
  live start = calendar.start_of(trial.monday)
  live ahead = overrides.find(poles.curb, trial.vehicle, @start, @start + stay.horizon)
  live found = if trial.arrival is some(arrival) {
    overrides.with_stay(@ahead, poles.curb, trial.vehicle, arrival, poles.pole.grace)
  } else {
    @ahead
  }

  live bans = @found.filter((override, _) => override.sets_a_ban_aside())
  live limits = @found.filter((override, _) => not override.sets_a_ban_aside())
  live others = overrides.other_kinds(poles.curb, trial.vehicle, @start, @start + stay.horizon)

  if poles.pole.lacks_holidays() {
    <p class="alert warning no-holidays">
      "A sign mentions holidays, but this pole lists no holidays. Add them under the pole."
    </p>
  }
  if not @bans.is_empty() {
    <ul class="alert warning overrides" aria-label="Bans that are set aside">
      for override, minute in @bans {
        <li>
          <b>{wording.source(poles.pole.signs, override.winner)}</b>
          " lets this {trial.kind.name} park during "
          <b>{wording.source(poles.pole.signs, override.loser)}</b>
          ", as on {time_words.moment(minute)}."
        </li>
      }
      <li>"If a ban should hold, drag its sign higher."</li>
    </ul>
  }
  if not @others.is_empty() {
    <p class="alert warning other-kinds">
      "A ban is set aside for {wording.listed(@others.map(kind => kind.plural))}. "
      "Choose that kind of vehicle to see which."
    </p>
  }
  if not @limits.is_empty() {
    <ul class="alert warning outranked" aria-label="Limits that are outranked">
      for override, minute in @limits {
        <li>
          <b>{wording.source(poles.pole.signs, override.winner)}</b>
          " outranks "
          <b>{wording.source(poles.pole.signs, override.loser)}</b>
          ", as on {time_words.moment(minute)}."
        </li>
      }
      <li>"If a shorter limit should hold, drag its sign higher."</li>
    </ul>
  }
}
