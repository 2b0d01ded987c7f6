// The pole and its signs, which a supervisor puts in order of precedence.
import icons { Icon }
import extra/sortable { Sortable }
import ../precedence { Sign }
import ../standing
import ../state/poles
import ../state/trial
import ../wording
import ./sign_face { SignFace }

pub view PoleView() {
  <section class="street" aria-label="The pole" tabindex="-1">
    <h2 class="blade">{poles.pole.name}</h2>
    <Sortable
      class="signs"
      items={poles.pole.signs}
      id={sign => sign.id}
      name={sign => wording.sign_title(sign)}
      label="Signs, in order of precedence"
      on.move={poles.move_sign(value.id, value.to.index)}
    >
      view row(sign) { <MountedSign sign={sign}/> }
    </Sortable>
    <p class="sidewalk">
      if poles.pole.signs.is_empty() {
        "This pole has no signs yet, so anyone may park here."
      } else {
        "Where signs overlap, the higher one takes precedence. Drag a sign to change the order."
      }
    </p>
  </section>
}

view MountedSign(sign: Sign) {
  position = poles.pole.signs.find_where(other => other.id == sign.id) else return
  number = position + 1
  is_responsible = trial.violation?.ruling.sign == position

  <div class="mounted" class.responsible={is_responsible}>
    <div class="plate">
      <SignFace clauses={sign.clauses}/>
      <p class="tags">
        <span class="tag">
          <b>"Sign {number}"</b>
          if trial.arrival is some(arrival) {
            " · {standing.of_sign(poles.pole.signs, position, trial.vehicle, arrival).label}"
          }
        </span>
        if is_responsible { <span class="blame">"Responsible"</span> }
      </p>
    </div>
    <div class="tools">
      <button
        class="icon ghost"
        aria-label="Remove sign {number}"
        data-tip="Remove"
        on.click={poles.remove_sign(sign.id)}
      >
        <Icon name={icons.trash_2}/>
      </button>
    </div>
  </div>
}
