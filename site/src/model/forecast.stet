// A plan's figures: the ground and the people that its tilts would gain and lose.
import ./antenna { Power, full_power }
import ./census { Headcount }
import ./coverage
import ./crowds { Crowds, counts_everyone }
import ./equipment { Equipment }
import ./grid { Cell, cell_count }
import ./plan { Row }
import ./radio { Radio, Setting }
import ./towers { AntennaId, Tilt, antenna_count, stands_on, tower_of }
import ./valley { Valley }

pub type GroundChange {
  pub readonly gained: List<Cell>,
  pub readonly lost: List<Cell>,
  pub readonly people_gained: Headcount,
  pub readonly people_lost: Headcount,
}

// Which network a total is for. The tilts stay while the tower goes off and comes back, and while a
// failed antenna restarts, and they lose different ground each time. `right_away` has the powers as
// they are, and the other four are where those can come to rest.
pub type Outlook = once_off | right_away | off_and_restarted | tower_back | all_on

// Only `new` can make one of these, so no plan is shown or applied without its losses.
pub type Forecast {
  pub readonly rows: List<Row>,
  // What the ticked rows do together, starting with the opening outlook. Of outlooks that have the
  // same network, only the first is here.
  pub readonly totals: Map<Outlook, GroundChange>,
  // What each row adds to the other ticked ones, in the selected outlook.
  pub readonly each_row: List<GroundChange>,
  // Who serves everyone in the selected outlook, without the ticked rows and with them.
  pub readonly before: Crowds,
  pub readonly after: Crowds,
}
  claim @each_row.size == @rows.size

// Tilts are for the tower's time off the air, until the repair is done.
pub fn opening_outlook(equipment: Equipment) -> Outlook {
  if equipment.crew.has_finished() { :all_on } else { :once_off }
}

pub fn Forecast.new(
  valley: Valley,
  equipment: Equipment,
  rows: [Row],
  selected: Outlook,
) -> Forecast {
  claim result.rows == rows
  claim every outlook, change in result.totals {
    tells_all(
      change,
      valley,
      network_in(equipment, outlook),
      tilted(network_in(equipment, outlook), rows),
    )
  }

  // Every outlook has a total, and the one that a plan opens on is there by name.
  claim result.totals.has(opening_outlook(equipment))
  claim every outlook: Outlook { has_total(result.totals, equipment, outlook) }

  claim every i, row in rows {
    network = network_in(equipment, selected)
    tells_all(
      result.each_row[i],
      valley,
      with_others(network, rows, row.antenna, network[row.antenna].tilt),
      with_others(network, rows, row.antenna, row.tilt),
    )
  }

  claim counts_everyone(result.before, valley, network_in(equipment, selected))
  claim counts_everyone(result.after, valley, tilted(network_in(equipment, selected), rows))

  start = network_in(equipment, selected)
  Forecast {
    rows,
    totals: totals_of(valley, equipment, rows),
    each_row: rows.map(row => {
      before = with_others(start, rows, row.antenna, start[row.antenna].tilt)
      compare(valley, before, with_others(start, rows, row.antenna, row.tilt))
    }),
    before: Crowds(valley, start),
    after: Crowds(valley, tilted(start, rows)),
  }
}

fn totals_of(valley: Valley, equipment: Equipment, rows: [Row]) -> Map<Outlook, GroundChange> {
  var totals = Map<Outlook, GroundChange>()
  outlooks: List<Outlook> = [opening_outlook(equipment)] + Outlook.all[..]
  for done, outlook in outlooks {
    invariant every earlier in outlooks[..done] { has_total(totals, equipment, earlier) }
    invariant if done == 0 { totals.is_empty() } else { totals.has(opening_outlook(equipment)) }

    before = network_in(equipment, outlook)
    if totals.any((listed, _) => network_in(equipment, listed) == before) { continue }
    totals[outlook] = compare(valley, before, tilted(before, rows))
  }

  totals
}

spec fn has_total(
  totals: Map<Outlook, GroundChange>,
  equipment: Equipment,
  outlook: Outlook,
) -> Bool {
  any listed, _ in totals {
    network_in(equipment, listed) == network_in(equipment, outlook)
  }
}

spec fn can_call(radio: Radio, settings: [Setting], cell: Cell) -> Bool {
  coverage.reception_at(radio, settings, cell).service() == :clear
}

// Each list has exactly the cells that change its way, and none of them twice. Each count has just
// the people in its own list's cells.
spec fn tells_all(
  change: GroundChange,
  valley: Valley,
  before: [Setting],
  after: [Setting],
) -> Bool {
  radio = valley.radio
  (every cell in 0..cell_count {
    change.lost.has(cell) == (can_call(radio, before, cell) and not can_call(radio, after, cell))
  })
    and (every cell in 0..cell_count {
      change.gained.has(cell)
        == (can_call(radio, after, cell) and not can_call(radio, before, cell))
    })
    and is_rising(change.lost)
    and is_rising(change.gained)
    and change.people_lost == change.lost.sum(cell => valley.census.in_cell[cell])
    and change.people_gained == change.gained.sum(cell => valley.census.in_cell[cell])
}

spec fn is_rising(cells: [Cell]) -> Bool {
  every i in 1..cells.size { cells[i - 1] < cells[i] }
}

fn compare(valley: Valley, before: [Setting], after: [Setting]) -> GroundChange {
  claim tells_all(result, valley, before, after)

  var gained = List<Cell>(), lost = List<Cell>()
  for cell in 0..cell_count {
    was_covered = coverage.reception_at(valley.radio, before, cell).service() == :clear
    is_covered = coverage.reception_at(valley.radio, after, cell).service() == :clear
    if is_covered and not was_covered { gained.push(cell) }
    if was_covered and not is_covered { lost.push(cell) }
  }

  GroundChange {
    people_gained: valley.census.in_cells(gained),
    people_lost: valley.census.in_cells(lost),
    gained,
    lost,
  }
}

// The network in one outlook, once its motors have stopped turning.
pub fn network_in(equipment: Equipment, outlook: Outlook) -> List<Setting> {
  claim result.size == antenna_count
  claim every id, antenna in equipment.antennas { result[id].tilt == antenna.wanted_tilt }

  // Full power is 30 steps. It's written out so as to check `full_power`, and not share it.
  spec is_tower_on = outlook is :tower_back | :all_on
  spec is_restarted = outlook is :off_and_restarted | :all_on
  claim every id, antenna in equipment.antennas {
    is_on = (is_tower_on or not stands_on(id, equipment.tower))
      and (is_restarted or antenna.health == :working)
    result[id].power
      == (if outlook == :right_away { antenna.power } else if is_on { 30 } else { 0 })
  }

  List.filled_by(antenna_count, id => {
    antenna = equipment.antennas[id]
    power =
      power_in(outlook, tower_of(id) == equipment.tower, antenna.health == :working, antenna.power)
    Setting { tilt: antenna.wanted_tilt, power }
  })
}

table power_in(outlook: Outlook, is_on_tower: Bool, is_working: Bool, power_now: Power) -> Power {
  :right_away                     | _    | _     | _ => power_now
  :once_off or :off_and_restarted | true | _     | _ => 0
  :once_off or :tower_back        | _    | false | _ => 0
  _                               | _    | _     | _ => full_power
}

pub fn tilted(settings: [Setting], rows: [Row]) -> List<Setting> {
  require settings.size == antenna_count

  claim result.size == settings.size
  claim every id, setting in settings {
    result[id].power == setting.power and result[id].tilt == tilt_after(rows, id, setting.tilt)
  }

  var after: List<Setting> = settings
  for row in rows {
    if row.is_ticked { after[row.antenna].tilt = row.tilt }
  }

  after
}

// The last ticked row for an antenna decides its tilt.
pub spec fn tilt_after(rows: [Row], id: Int, start: Tilt) -> Tilt {
  last = rows.last() else return start
  if last.is_ticked and last.antenna == id {
    last.tilt
  } else {
    tilt_after(rows[..rows.size - 1], id, start)
  }
}

// The network with all the ticked rows applied, except that one antenna has the given tilt.
fn with_others(network: [Setting], rows: [Row], id: AntennaId, tilt: Tilt) -> List<Setting> {
  require network.size == antenna_count

  claim result.size == antenna_count
  claim every other, setting in network {
    result[other].power == setting.power
      and result[other].tilt
        == (if other == id { tilt } else { tilt_after(rows, other, setting.tilt) })
  }

  var settings = tilted(network, rows)
  settings[id].tilt = tilt
  settings
}
