// The pole and its signs, which a supervisor puts in order of precedence.
import icons { Icon }
import extra/sortable { Sortable }
import ../precedence { Sign }
import ../standing
import ../state/poles
import ../state/trial
import ../wording
import ./editing { Editing, begin_editing }
import ./sign_editor { SignEditor }
import ./sign_face { SignFace }

pub view PoleView() {
  var editing: Editing<Sign>? = none

  <section class="street" aria-label="The pole" tabindex="-1">
    <h2 class="blade">{poles.pole.name}</h2>
    <Sortable
      key={poles.open_id}
      class="signs"
      items={poles.pole.signs}
      id={sign => sign.id}
      name={sign => wording.sign_title(sign)}
      label="Signs, in order of precedence"
      on.move={poles.apply(:move_sign(value.id, value.to.index))}
    >
      view row(sign) {
        <MountedSign sign={sign} on.open={@editing = begin_editing(some(sign))}/>
      }
    </Sortable>
    <button class="primary" on.click={@editing = begin_editing<Sign>(none)}>
      <Icon name={icons.plus}/>"Add a sign"
    </button>
    <p class="sidewalk">
      if poles.pole.signs.is_empty() {
        "This pole has no signs yet, so anyone may park here."
      } else {
        "Where signs overlap, the higher one takes precedence. Drag a sign to change the order."
      }
    </p>
  </section>
  if @editing is some(editing) {
    <SignEditor
      key={(editing.pole_id, editing.original?.id)}
      editing={editing}
      on.close={@editing = none}
    />
  }
}

view MountedSign(sign: Sign, on.open) {
  position = poles.pole.signs.find_where(other => other.id == sign.id) else return
  number = position + 1
  is_responsible = trial.violation?.ruling.sign == position

  <div class="mounted" class.responsible={is_responsible}>
    <div class="plate">
      <SignFace clauses={sign.clauses}/>
      <p class="tags">
        <span class="tag">
          <b>"Sign {number}"</b>
          if trial.arrival is some(arrival) {
            " · {standing.of_sign(poles.curb, position, trial.vehicle, arrival).label}"
          }
        </span>
        if is_responsible { <span class="blame">"Responsible"</span> }
        for i, clause in sign.clauses if clause.schedule.weeks != :weekly key i {
          <span class="dates">
            <Icon name={icons.calendar_days}/>
            {wording.dates(clause.schedule, poles.pole.holidays, trial.monday)}
          </span>
        }
      </p>
    </div>
    <div class="tools">
      <button
        class="icon ghost"
        aria-label="Edit sign {number}"
        data-tip="Edit"
        on.click={on.open()}
      >
        <Icon name={icons.pencil}/>
      </button>
      <button
        class="icon ghost"
        aria-label="Remove sign {number}"
        data-tip="Remove"
        on.click={poles.apply(:remove_sign(sign.id))}
      >
        <Icon name={icons.trash_2}/>
      </button>
    </div>
  </div>
}
