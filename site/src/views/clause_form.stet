// The menus for one clause.
import text_search
import widgets/combobox
import ../calendar { Ordinal, Weekday }
import ../clause { Limit, VehicleKind }
import ../clause_draft { ClauseDraft, Extent, Kind, Repeat }
import ../schedule { OnHolidays, Schedule }
import ../spelling { permit_names }
import ../state/poles
import ../state/trial
import ../wording
import ./month_menus { MonthDayMenus }

const usual_limits: List<Limit> = [
  5, 10, 15, 20, 25, 30, 35, 40, 45, 50, 55, 60, 90,
  120, 180, 240, 300, 360, 420, 480, 540, 600, 660, 720, 1440, 2880, 4320,
]

pub view ClauseForm(edit part: ClauseDraft) {
  <div class="menus"><RuleMenus part={edit @part}/></div>
  <fieldset>
    <legend>"Days"</legend>
    for day in Weekday.all {
      <Toggle label={day.short} item={day} chosen={edit @part.days}/>
    }
  </fieldset>
  <div class="menus"><WeekMenus part={edit @part}/></div>
  <div class="menus"><HourFields part={edit @part}/></div>
  <div class="menus"><DateMenus part={edit @part}/></div>
  if @part.extent != :all_year { <div class="menus"><DateFields part={edit @part}/></div> }
  if @part.kind != :free_parking { <PermitField permits={edit @part.permits}/> }
}

view RuleMenus(edit part: ClauseDraft) {
  <label>
    "Rule"
    <select value={edit @part.kind}>
      for kind in Kind.all { <option value={kind.name}>{kind.label}</option> }
    </select>
  </label>
  if @part.kind == :time_limit {
    <label>
      "Longest stay" <select value={edit @part.limit}><LimitOptions current={@part.limit}/></select>
    </label>
  }
  if @part.kind == :zone {
    <label>"Reserved for" <select value={edit @part.reserved_for}><VehicleOptions/></select></label>
    <label>
      "Longest stay"
      <select value={edit @part.zone_limit}>
        <option value="">"no limit"</option>
        <LimitOptions current={@part.zone_limit}/>
      </select>
    </label>
  } else {
    <label>
      "Applies to"
      <select value={edit @part.only_for}>
        <option value="">"all vehicles"</option><VehicleOptions/>
      </select>
    </label>
  }
}

view LimitOptions(current: Limit?) {
  if current is some(minutes) and not usual_limits.has(minutes) {
    <option value="{minutes}">{minutes.with_noun("minute", "minutes")}</option>
  }
  for minutes in usual_limits {
    (count, unit) = wording.limit_parts(minutes)
    <option value="{minutes}">{count.with_noun(unit, "{unit}s")}</option>
  }
}

view VehicleOptions() {
  for kind in VehicleKind.all { <option value={kind.name}>{kind.plural}</option> }
}

view WeekMenus(edit part: ClauseDraft) {
  <label>
    "Repeats"
    <select value={edit @part.repeat}>
      for repeat in Repeat.all { <option value={repeat.name}>{repeat.label}</option> }
    </select>
  </label>
  if @part.repeat == :alternate {
    <label>
      "Falls on"
      <select value={edit @part.is_odd}>
        for is_odd in [false, true] {
          <option value="{is_odd}">
            {wording.dates(
              Schedule { days: @part.days, weeks: :alternate(is_odd) },
              [],
              trial.monday,
            )}
          </option>
        }
      </select>
    </label>
  } else if @part.repeat == :monthly {
    <fieldset>
      <legend>"Falls on the"</legend>
      for ordinal in Ordinal.all {
        <Toggle label={ordinal.label} item={ordinal} chosen={edit @part.ordinals}/>
      }
    </fieldset>
  }
}

view HourFields(edit part: ClauseDraft) {
  live is_overnight = @part.finished()?.schedule is some(hours) and 0 < hours.end < hours.start

  <label>"From" <input type="time" disabled={@part.is_all_day} value={edit @part.start}/></label>
  <label>
    <span>
      "Until" if @is_overnight { ", the next day" }
    </span>
    <input type="time" disabled={@part.is_all_day} value={edit @part.end}/>
  </label>
  <label class="all-day"><input type="checkbox" checked={edit @part.is_all_day}/>"All day"</label>
}

view DateMenus(edit part: ClauseDraft) {
  <label class="on-holidays">
    "On holidays"
    <select value={edit @part.on_holidays}>
      for choice in OnHolidays.all { <option value={choice.name}>{choice.label}</option> }
    </select>
  </label>
  <label class="extent">
    "Dates"
    <select value={edit @part.extent}>
      for extent in Extent.all { <option value={extent.name}>{extent.label}</option> }
    </select>
  </label>
}

view DateFields(edit part: ClauseDraft) {
  if @part.extent == :season {
    <MonthDayMenus class="season" label="Season begins" chosen={edit @part.season_first}/>
    <MonthDayMenus class="season" label="Season ends" chosen={edit @part.season_last}/>
  } else {
    <label>"First date" <input type="date" max="9999-12-31" value={edit @part.first_date}/></label>
    <label>"Last date" <input type="date" max="9999-12-31" value={edit @part.last_date}/></label>
  }
}

view PermitField(edit permits: List<Text>) {
  var search = ""
  live known = poles.pole.permits().filter(name => text_search.contains(name, @search))

  // Enter picks the first name on offer, so that has to be the typed one. A name that's already
  // chosen is left off the list, and another mustn't move up into its place.
  live is_chosen = permit_names([@search]).any(name => @permits.has(name))
  live offered: List<Text> = if @is_chosen { [] } else { permit_names([@search] + @known) }

  <fieldset class="permit-field">
    <legend>"Permits that lift it"</legend>
    <combobox.MultiSelect
      aria-label="Permit names"
      placeholder="Type a name, then Enter"
      allows_custom={true}
      no_options=""
      options={@offered.map(option)}
      chosen={@permits.map(option)}
      on.search={@search = value}
      on.change={@permits = permit_names(value.map(chosen => chosen.value))}
    />
  </fieldset>
}

fn option(name: Text) -> combobox.Option { combobox.Option { value: name, label: name } }

view Toggle<T: Equal + Copy + Owned>(label: Str, item: T, edit chosen: List<T>) {
  <label class="choice">
    <input
      type="checkbox"
      checked={@chosen.has(item)}
      on.change={if checked { @chosen.push(item) } else { @chosen.retain(other => other != item) }}
    />
    {label}
  </label>
}
