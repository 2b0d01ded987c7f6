// The dialog in which a holiday is entered. Nothing on the pole changes until it's saved.
import widgets/dialog
import ../calendar { Ordinal, Weekday }
import ../holiday { Holiday }
import ../holiday_draft { HolidayDraft, HolidayKind }
import ../pole { Pole }
import ../state/poles
import ./clause_form { MonthDayMenus, MonthOptions }
import ./sign_editor { DeletedPole }

// As with a sign, the editor keeps the pole and the holiday as it found them. With no `holiday`, it
// adds a new one.
pub data Editing { pole_id: Int, pole: Pole, holiday: Holiday? }

pub view HolidayEditor(editing: Editing, on.close) {
  var typed = editing.holiday.map(holiday_draft.of_holiday) else HolidayDraft {}
  live title = if editing.holiday is none { "New holiday" } else { "Edit the holiday" }

  fn save() {
    holiday = @typed.finished() else return
    poles.apply_at(editing.pole_id, editing.pole, :put_holiday(editing.holiday, holiday))
    on.close()
  }

  <dialog.AlertDialog class="holiday-editor" aria-label={@title} on.close={on.close()}>
    <h2>{@title}</h2>
    <form on.submit={save()}>
      <label>"Name" <input autofocus placeholder="Labor Day" value={edit @typed.name}/></label>
      <DateFields typed={edit @typed}/>
      if @typed.problem() is some(problem) {
        <p class="alert" class.danger={@typed != HolidayDraft {}} role="alert">{problem.message}</p>
      }
      <Conflict editing={editing}/>
      <footer>
        <button type="button" on.click={on.close()}>"Cancel"</button>
        <button class="primary" disabled={@typed.finished() is none}>"Save the holiday"</button>
      </footer>
    </form>
  </dialog.AlertDialog>
}

view DateFields(edit typed: HolidayDraft) {
  <label>
    "Falls on"
    <select value={edit @typed.kind}>
      for kind in HolidayKind.all { <option value={kind.name}>{kind.label}</option> }
    </select>
  </label>
  match @typed.kind {
    :once => <label>"Date" <input type="date" max="9999-12-31" value={edit @typed.date}/></label>
    :yearly => <MonthDayMenus label="Each year on" chosen={edit @typed.month_day}/>
    :floating => <fieldset class="floating">
      <legend>"Each year on the"</legend>
      <select aria-label="Which one" value={edit @typed.ordinal}>
        for ordinal in Ordinal.all { <option value={ordinal.name}>{ordinal.label}</option> }
      </select>
      <select aria-label="Weekday" value={edit @typed.weekday}>
        for day in Weekday.all { <option value={day.name}>{day.long}</option> }
      </select>
      <select aria-label="Month" value={edit @typed.month}><MonthOptions/></select>
    </fieldset>
  }
}

// Says what saving would do after another tab's change.
view Conflict(editing: Editing) {
  if poles.all.get(editing.pole_id) is some(pole) {
    if editing.holiday is some(holiday) and not pole.holidays.has(holiday) {
      <p class="alert warning" role="alert">
        "This holiday has been changed or removed in another tab. Saving here will add it as a new one."
      </p>
    }
  } else {
    <DeletedPole name={editing.pole.name}/>
  }
}
