// A sign as it looks on the street.
import icons { Icon }
import ../clause { Clause, Effect, Rule, VehicleKind }
import ../wording

pub table vehicle_icon(kind: VehicleKind) -> icons.Drawing {
  :car        => icons.car
  :motorcycle => icons.motorbike
  :truck      => icons.truck
  :taxi       => icons.car_taxi_front
  :bus        => icons.bus
}

// The class that colors a period.
pub table tone(effect: Effect?) -> Literal {
  some(:banned)          => "tone-banned"
  some(:limited(_))      => "tone-limited"
  some(:allowed) or none => "tone-open"
}

table ink(rule: Rule) -> Literal {
  :time_limit(_) or :free_parking                 => "green"
  :no_parking or :no_stopping or :street_cleaning => "red"
  :permit_only                                    => "blue"
  :zone(_, _)                                     => "yellow"
}

pub view SignFace(clauses: [Clause]) {
  <div class="sign-face">
    for i, clause in clauses key i {
      <div class="panel ink-{ink(clause.rule)}">
        <Symbol rule={clause.rule}/>
        <div class="legend">
          <strong>{wording.title(clause)}</strong>
          if wording.audience(clause) is some(audience) { <small>{audience}</small> }
          <span>{wording.hours(clause.schedule)}</span>
          <span>{wording.days(clause.schedule)}</span>
          if wording.extent(clause.schedule) is some(extent) {
            <small class="extent">{extent}</small>
          }
        </div>
        if wording.exceptions(clause) is some(exceptions) { <p class="exceptions">{exceptions}</p> }
      </div>
    }
  </div>
}

view Symbol(rule: Rule) {
  <div class="symbol" aria-hidden="true">
    match rule {
      :time_limit(minutes) => {
        (count, unit) = wording.limit_parts(minutes)
        <b>"{count}"</b>
        <i>{unit}</i>
      }
      :no_parking => <Icon name={icons.circle_parking_off}/>
      :no_stopping => <Icon name={icons.octagon_x}/>
      :street_cleaning => <Icon name={icons.brush_cleaning}/>
      :permit_only => <Icon name={icons.id_card}/>
      :zone(kind, _) => <Icon name={vehicle_icon(kind)}/>
      :free_parking => <Icon name={icons.circle_parking}/>
    }
  </div>
}
