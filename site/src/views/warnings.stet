// Points out each ban that the order of the signs sets aside for this vehicle.
import ../calendar
import ../overrides
import ../state/poles
import ../state/trial
import ../stay
import ../time_words
import ../wording

pub view Warnings() {
  live start = calendar.start_of(trial.monday)
  live ahead = overrides.find(poles.pole.signs, trial.vehicle, @start, @start + stay.horizon)
  live found = if trial.arrival is some(arrival) {
    overrides.with_stay(@ahead, poles.pole.signs, trial.vehicle, arrival)
  } else {
    @ahead
  }

  if not @found.is_empty() {
    <ul class="alert warning overrides" aria-label="Bans that are set aside">
      for override, minute in @found {
        <li>
          <b>{wording.source(poles.pole.signs, override.winner)}</b>
          " lets this {trial.kind.name} park during "
          <b>{wording.source(poles.pole.signs, override.ban)}</b>
          ", as on {time_words.moment(minute)}."
        </li>
      }
      <li>"If a ban should hold, drag its sign higher."</li>
    </ul>
  }
}
