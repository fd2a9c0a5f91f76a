// A suggestion, in which no gain is ever shown without its loss.
import ./console
import ./model/progress
import ./model/suggestion { GroundChange, Move, Suggestion }
import ./model/towers { name_of, tower_of }
import ./offer { Outlook }
import ./wording { area_text }

pub view OfferPanel(report: Suggestion) {
  tower = console.equipment.tower
  chosen = report.moves.count(move => move.is_chosen)

  <section aria-label="Suggested tilts">
    <h3>"Suggested tilts"</h3>
    if report.moves.is_empty() {
      <p>"No tilt would win back enough to be worth it. Carry on as you are."</p>
      <button class="primary" autofocus on.click={offer.decline()}>"Carry on"</button>
    } else {
      <p class="muted">
        "Each row shows what its tilt adds to the others, with {tower.label} off."
      </p>
      <ul>
        for i, move in report.moves key i {
          <MoveRow index={i} move={move} change={report.each_move[i]}/>
        }
      </ul>
      <h3>"Together"</h3>
      <Total outlook={:once_off} change={report.once_off}>"With {tower.label} off"</Total>
      if progress.tower_power(console.equipment) > 0 {
        <Total outlook={:right_away} change={report.right_away}>"While it's still on"</Total>
      }
      <p class="muted">
        "Ground is lost where a raised beam drowns out another, or passes overhead."
      </p>
      <div class="row">
        <button class="primary" autofocus disabled={chosen == 0} on.click={offer.accept()}>
          "Apply {chosen.with_noun("tilt", "tilts")}"
        </button>
        <button on.click={offer.decline()}>"Go without"</button>
      </div>
    }
  </section>
}

view MoveRow(index: Int, move: Move, change: GroundChange) {
  from = console.equipment.antennas[move.antenna].wanted_tilt

  <li class="tower-{tower_of(move.antenna).name}">
    <label>
      <input
        type="checkbox"
        aria-label="Tilt {name_of(move.antenna)}"
        checked={move.is_chosen}
        on.change={offer.choose(index, checked)}
      />
      <span class="what">
        <b>{name_of(move.antenna)}</b> <small>"From {from}° to {move.tilt}° down"</small>
      </span>
      <Ground change={change}/>
    </label>
  </li>
}

view Total(outlook: Outlook, change: GroundChange, children: view()) {
  <label class="total {outlook.name}">
    <input
      type="radio"
      name="outlook"
      checked={offer.outlook == outlook}
      on.change={offer.look_at(outlook)}
    />
    <span class="what">children()</span>
    <Ground change={change}/>
  </label>
}

view Ground(change: GroundChange) {
  <span class="ground">
    <span class="gain">"Gains {area_text(change.gained.size)}"</span>
    <span class="loss">"Loses {area_text(change.lost.size)}"</span>
  </span>
}
