// A plan to edit and judge, in which no gain is ever shown without its loss. How one kind of
// plan differs from another is in plan_kind.stet.
import icons { Icon }
import ./console
import ./current_plan
import ./model/forecast { Forecast, GroundChange, Outlook }
import ./model/plan { Row }
import ./model/towers { AntennaId, Tower, antenna_count, name_of, steepest_tilt, tower_of }
import ./plan_kind { Kind }
import ./plan_opening
import ./wording { area_text, headcount_text, people_text }

// No suggestion has more, so none of its rows starts out hidden.
const most_rows_unscrolled = 7

pub view PlanPanel(forecast: Forecast, kind: Kind) {
  is_long = forecast.rows.size > most_rows_unscrolled
  way_out = kind.way_out

  task take_focus {
    if not kind.takes_focus { return }
    await plan_opening.show_from_heading(
      if kind.way_out.is_advised { "decline-plan" } else { "apply-plan" }
    )
  }

  <section aria-label={kind.title}>
    <h3 id="plan-heading" tabindex="-1">{kind.title}</h3>
    if kind.note is some(note) { <p>{note}</p> }
    if not forecast.rows.is_empty() {
      <p class="muted">
        if is_long { "There are {forecast.rows.size} rows. " }
        "Each row shows what it adds to the selected total. "
        "Ground is lost where a raised beam drowns out another, or passes overhead."
      </p>
      <ul class.long={is_long}>
        for i, row in forecast.rows key row.antenna {
          <PlanRow row={row} change={forecast.each_row[i]}/>
        }
      </ul>
    } else if not way_out.is_advised {
      <p class="muted">"This plan has no rows. Add an antenna to try a tilt."</p>
    }
    <AddRow/>
    <h3>"Together"</h3>
    for outlook, change in forecast.totals { <Total outlook={outlook} change={change}/> }
    <People forecast={forecast}/>
    <p class="muted">
      "Before and after are both for where the motors stop. "
      "More can be lost while they turn, or during a fade."
    </p>
    <div id="plan-buttons" class="row">
      <button
        id="apply-plan"
        class.primary={not way_out.is_advised}
        disabled={current_plan.change_count == 0}
        on.click={current_plan.apply()}
      >
        "Apply {current_plan.change_count.with_noun("tilt", "tilts")}"
      </button>
      <button
        id="decline-plan"
        class.primary={way_out.is_advised}
        on.click={current_plan.take_way_out()}
      >
        {way_out.label}
      </button>
    </div>
  </section>
}

view PlanRow(row: Row, change: GroundChange) {
  name = name_of(row.antenna)

  <li class="tower-{tower_of(row.antenna).name}">
    <label>
      <input
        type="checkbox"
        aria-label="Tilt {name}"
        checked={row.is_ticked}
        on.change={current_plan.put(Row { ..row, is_ticked: checked })}
      />
      <span class="what"><b>{name}</b></span>
    </label>
    <div class="tilt">
      <small>"From {console.equipment.antennas[row.antenna].wanted_tilt}° to"</small>
      <select
        id="row-tilt-{row.antenna}"
        aria-label="Degrees down for {name}"
        value={row.tilt}
        on.change={current_plan.put(Row { ..row, tilt: value })}
      >
        for degrees in 0..=steepest_tilt { <option value="{degrees}">"{degrees}°"</option> }
      </select>
      <button class="ghost icon small" aria-label="Remove {name}" on.click={remove(row.antenna)}>
        <Icon name={icons.x}/>
      </button>
    </div>
    <Ground change={change}/>
  </li>
}

// The focus goes on to whatever came after the row.
fn remove(id: AntennaId) {
  rows = copy (current_plan.forecast else return).rows
  place = rows.find_where(row => row.antenna == id) else return
  current_plan.remove(id)
  match rows.get(place + 1) {
    some(next) => Window.focus("row-tilt-{next.antenna}")
    none => Window.focus("antenna-to-add")
  }
}

// Picking doesn't add by itself, or the arrow keys would add each antenna that they pass.
view AddRow() {
  var picked: AntennaId? = none

  // The slider may have given it a row since it was picked.
  live to_add = if @picked is some(id) and current_plan.row_for(id) is none {
    @picked
  } else {
    none
  }

  fn add() {
    id = @to_add else return
    @picked = none
    current_plan.add(id)
    Window.focus("row-tilt-{id}")
  }

  <form on.submit={add()}>
    <select
      id="antenna-to-add"
      aria-label="Antenna to add"
      value={@to_add}
      on.change={@picked = value}
    >
      <option value="">"Choose an antenna…"</option>
      for id in 0..antenna_count {
        if current_plan.row_for(id) is none { <option value="{id}">{name_of(id)}</option> }
      }
    </select>
    <button class="small" disabled={@to_add is none}>"Add a row"</button>
  </form>
}

fn label_of(outlook: Outlook, tower: Tower) -> Text {
  match outlook {
    :once_off => "With {tower.label} off"
    :right_away => "As things are now"
    :off_and_restarted => "With {tower.label} off, after the restart"
    :tower_back => "With {tower.label} back on"
    :all_on => "With every antenna back on"
  }
}

view Total(outlook: Outlook, change: GroundChange) {
  <label class="total {outlook.name}">
    <input
      type="radio"
      name="outlook"
      checked={current_plan.outlook == outlook}
      on.change={current_plan.look_at(outlook)}
    />
    <span class="what">{label_of(outlook, console.equipment.tower)}</span>
    <Ground change={change}/>
  </label>
}

view People(forecast: Forecast) {
  <div role="status">
    <p id="unserved">
      "People with no service go from " <b>{headcount_text(forecast.before.unserved)}</b>
      " to " <b>{headcount_text(forecast.after.unserved)}</b> "."
    </p>
    for id in 0..antenna_count {
      if not forecast.after.is_crowded(id) { continue }
      <p class="crowding">
        <Icon name={icons.triangle_alert}/>
        "{name_of(id)} would be crowded, with {people_text(forecast.after.served[id])}."
      </p>
    }
  </div>
}

view Ground(change: GroundChange) {
  <span class="ground">
    <span class="gain">
      "Gains {area_text(change.gained.size)}, {people_text(change.people_gained)}"
    </span>
    <span class="loss">
      "Loses {area_text(change.lost.size)}, {people_text(change.people_lost)}"
    </span>
  </span>
}
