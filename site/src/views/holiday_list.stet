// The open pole's holidays, which a supervisor edits.
import icons { Icon }
import widgets/toasts
import ../holiday { Holiday }
import ../state/poles
import ../wording
import ./editing { Editing, begin_editing }
import ./holiday_editor { HolidayEditor }

pub view HolidayList() {
  var editing: Editing<Holiday>? = none

  fn use_for_all() {
    poles.share_holidays()
    toasts.show("Every pole now has this list of holidays.")
  }

  <section class="card holidays" aria-label="Holidays" tabindex="-1">
    <h2>"Holidays"</h2>
    if poles.pole.holidays.is_empty() {
      <p class="muted">"None yet. A sign can say “except holidays” or “and holidays”."</p>
    } else {
      // Two holidays can be alike, so rows go by position. A removal draws them all afresh, or the
      // button that was pressed would stay, and be the next holiday's.
      <ul class="list" key={poles.pole.holidays.size}>
        for i, holiday in poles.pole.holidays key i {
          <HolidayRow holiday={holiday} on.open={@editing = begin_editing(some(holiday))}/>
        }
      </ul>
    }
    <div class="row">
      <button on.click={@editing = begin_editing<Holiday>(none)}>
        <Icon name={icons.plus}/>"Add a holiday"
      </button>
      <button disabled={poles.all.size == 1} on.click={use_for_all()}>"Use for all poles"</button>
    </div>
  </section>
  if @editing is some(editing) {
    <HolidayEditor editing={editing} on.close={@editing = none}/>
  }
}

view HolidayRow(holiday: Holiday, on.open) {
  <li>
    <div><b>{holiday.name}</b><small>{wording.holiday_date(holiday.date)}</small></div>
    <button
      class="icon ghost"
      aria-label="Edit {holiday.name}"
      data-tip="Edit"
      on.click={on.open()}
    >
      <Icon name={icons.pencil}/>
    </button>
    <button
      class="icon ghost"
      aria-label="Remove {holiday.name}"
      data-tip="Remove"
      on.click={poles.apply(:remove_holiday(holiday))}
    >
      <Icon name={icons.trash_2}/>
    </button>
  </li>
}
