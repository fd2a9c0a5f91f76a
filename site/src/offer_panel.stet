// A suggestion, in which no gain is ever shown without its loss.
import icons { Icon }
import ./console
import ./model/suggestion { GroundChange, Move, Outlook, Suggestion }
import ./model/towers { Tower, antenna_count, name_of, tower_of }
import ./offer
import ./wording { area_text, headcount_text, people_text }

pub view OfferPanel(report: Suggestion) {
  chosen = report.moves.count(move => move.is_chosen)

  <section aria-label="Suggested tilts">
    <h3>"Suggested tilts"</h3>
    if report.moves.is_empty() {
      <p>"No tilt would win back enough to be worth it. Carry on as you are."</p>
      <button class="primary" autofocus on.click={offer.decline()}>"Carry on"</button>
    } else {
      <p class="muted">
        "Each row shows what its tilt adds to the others, for the total that's selected."
      </p>
      <ul>
        for i, move in report.moves key i {
          <MoveRow index={i} move={move} change={report.each_move[i]}/>
        }
      </ul>
      <h3>"Together"</h3>
      for outlook, change in report.totals { <Total outlook={outlook} change={change}/> }
      <People report={report}/>
      <p class="muted">
        "Ground is lost where a raised beam drowns out another, or passes overhead."
      </p>
      <div class="row">
        <button class="primary" autofocus disabled={chosen == 0} on.click={offer.accept()}>
          "Apply {chosen.with_noun("tilt", "tilts")}"
        </button>
        <button on.click={offer.decline()}>"Go without"</button>
      </div>
    }
  </section>
}

view MoveRow(index: Int, move: Move, change: GroundChange) {
  from = console.equipment.antennas[move.antenna].wanted_tilt

  <li class="tower-{tower_of(move.antenna).name}">
    <label>
      <input
        type="checkbox"
        aria-label="Tilt {name_of(move.antenna)}"
        checked={move.is_chosen}
        on.change={offer.choose(index, checked)}
      />
      <span class="what">
        <b>{name_of(move.antenna)}</b> <small>"From {from}° to {move.tilt}° down"</small>
      </span>
      <Ground change={change}/>
    </label>
  </li>
}

fn label_of(outlook: Outlook, tower: Tower) -> Text {
  match outlook {
    :once_off => "With {tower.label} off"
    :right_away => "As things are now"
    :off_and_restarted => "With {tower.label} off, after the restart"
    :tower_back => "With {tower.label} back on"
    :all_on => "With every antenna back on"
  }
}

view Total(outlook: Outlook, change: GroundChange) {
  <label class="total {outlook.name}">
    <input
      type="radio"
      name="outlook"
      checked={offer.outlook == outlook}
      on.change={offer.look_at(outlook)}
    />
    <span class="what">{label_of(outlook, console.equipment.tower)}</span>
    <Ground change={change}/>
  </label>
}

view People(report: Suggestion) {
  <div role="status">
    <p id="unserved">
      "People with no service go from " <b>{headcount_text(report.before.unserved)}</b>
      " to " <b>{headcount_text(report.after.unserved)}</b> "."
    </p>
    for id in 0..antenna_count {
      if not report.after.is_crowded(id) { continue }
      <p class="crowding">
        <Icon name={icons.triangle_alert}/>
        "{name_of(id)} would be crowded, with {people_text(report.after.served[id])}."
      </p>
    }
  </div>
}

view Ground(change: GroundChange) {
  <span class="ground">
    <span class="gain">
      "Gains {area_text(change.gained.size)}, {people_text(change.people_gained)}"
    </span>
    <span class="loss">
      "Loses {area_text(change.lost.size)}, {people_text(change.people_lost)}"
    </span>
  </span>
}
