// Where an officer picks a vehicle, its permits and an arrival.
import icons { Icon }
import ../clause { VehicleKind }
import ../state/poles
import ../state/trial
import ../time_words
import ./sign_face { vehicle_icon }

pub view TrialForm() {
  <section class="card trial" aria-label="Try a vehicle">
    <fieldset class="vehicles">
      <legend>"Vehicle"</legend>
      for kind in VehicleKind.all { <VehicleChoice kind={kind}/> }
    </fieldset>
    <fieldset>
      <legend>"Arrives at "<b>{poles.pole.name}</b></legend>
      <trial.DateField class="arrival-field" aria-label="Arrival date"/>
      <trial.TimeField class="arrival-field" aria-label="Arrival time"/>
      <button on.click={trial.arrive_at(trial.now())}>"Now"</button>
    </fieldset>
    <Permits/>
  </section>
}

// Each choice says how long that kind could stay, so they can be compared at a glance.
view VehicleChoice(kind: VehicleKind) {
  <label class="choice vehicle">
    <input
      type="radio"
      name="vehicle"
      aria-label={kind.label}
      checked={trial.kind == kind}
      on.change={trial.set_kind(kind)}
    />
    <Icon name={vehicle_icon(kind)}/>
    <span>{kind.label}</span>
    if trial.answer_for(kind) is some(answer) {
      match answer.outcome {
        :banned(_) => <small class="danger">"banned"</small>
        :leave_before(_, _) => <small>{time_words.short_length(answer.stay_minutes())}</small>
        :no_limit => <small>"no limit"</small>
        :a_year => <small>"a year"</small>
      }
    }
  </label>
}

view Permits() {
  live named = poles.pole.permits()

  <fieldset class="permits">
    <legend>"Permits held"</legend>
    for permit in @named {
      <label class="choice">
        <input
          type="checkbox"
          checked={trial.vehicle.permits.has(permit)}
          on.change={trial.set_permit(permit, checked)}
        />
        <Icon
          name={if trial.vehicle.permits.has(permit) { icons.square_check } else { icons.square }}
        />
        {permit}
      </label>
    }
    if @named.is_empty() { <p class="muted">"No sign here names a permit."</p> }
  </fieldset>
}
