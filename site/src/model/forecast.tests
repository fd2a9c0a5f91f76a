import ./grid
import ./towers { Tower }

const quarry_northwest = 14
const beacon_hill_southwest = 7

fn covered_cells(valley: Valley, equipment: Equipment) -> Set<Int> {
  heard = coverage.survey(valley.radio, radio_settings(equipment))
  var covered = Set<Int>()
  for cell, reception in heard {
    if reception.service() == :clear { covered.add(cell) }
  }

  covered
}

fn radio_settings(equipment: Equipment) -> List<Setting> {
  equipment.antennas.map(antenna => Setting { tilt: antenna.tilt, power: antenna.power })
}

// Makes the tilts with real orders, and waits for the motors.
fn after_making(start: Equipment, rows: [Row]) -> Equipment {
  var equipment = copy start
  for row in rows {
    equipment.obey(:tilt(row.antenna, row.tilt)) catch _ { panic("refused") }
  }

  for now in 1..100 { equipment.tick(now) }
  equipment
}

// Looks for each person at each of the census's moments, and counts those on the given ground.
fn sightings_in(valley: Valley, cells: [Cell]) -> Int {
  ground = Set.of(cells)
  var count = 0
  for phone in 0..488 {
    for moment in 0..50 {
      if ground.has(grid.cell_at(valley.position_of(phone, F64(moment * 37)))) { count += 1 }
    }
  }

  count
}

// Checks a total against the difference between making the tilts and going without.
fn expect_to_come_true(change: GroundChange, valley: Valley, start: Equipment, rows: [Row]) {
  before = covered_cells(valley, after_making(start, []))
  after = covered_cells(valley, after_making(start, rows))
  expect change.lost.all(cell => before.has(cell) and not after.has(cell))
  expect change.gained.all(cell => after.has(cell) and not before.has(cell))
  expect after.size == before.size + change.gained.size - change.lost.size
  expect change.lost.size > 0 and change.gained.size > 0
  expect change.people_gained == sightings_in(valley, change.gained)
  expect change.people_lost == sightings_in(valley, change.lost)
}

test "the forecast ground is what really changes when the tilts are made" {
  valley = Valley()
  rows = [
    Row { antenna: quarry_northwest, tilt: 4 },
    Row { antenna: beacon_hill_southwest, tilt: 3 },
  ]
  var equipment = Equipment(:millbrook)
  forecast = Forecast(valley, equipment, rows, :once_off)
  expect_to_come_true(forecast.totals[:right_away], valley, equipment, rows)

  equipment.obey(:cut_power)
  expect_to_come_true(forecast.totals[:once_off], valley, equipment, rows)

  equipment.obey(:tilt(quarry_northwest, 4))
  for now in 1..100 { equipment.tick(now) }
  expect_to_come_true(forecast.each_row[1], valley, equipment, rows[1..])
}

test "a row that's unticked has its own figures, and no part in the total" {
  valley = Valley()
  equipment = Equipment(:millbrook)
  ticked = Forecast(valley, equipment, [Row { antenna: quarry_northwest, tilt: 4 }], :once_off)
  unticked = Forecast(
    valley,
    equipment,
    [Row { antenna: quarry_northwest, tilt: 4, is_ticked: false }],
    :once_off,
  )
  expect unticked.totals[:once_off].gained.is_empty() and unticked.totals[:once_off].lost.is_empty()
  expect unticked.each_row == [ticked.totals[:once_off]]
}

// These are the tilts that are suggested after the failure at Millbrook, with seed 2.
test "each row of a long plan is what its tilt adds to all the others" {
  valley = Valley()
  rows = [
    Row { antenna: 4, tilt: 7 },
    Row { antenna: 15, tilt: 0 },
    Row { antenna: 13, tilt: 2 },
    Row { antenna: beacon_hill_southwest, tilt: 2 },
  ]
  var equipment = Equipment(:millbrook)
  equipment.break_down(quarry_northwest)
  forecast = Forecast(valley, equipment, rows, :once_off)

  equipment.obey(:cut_power)
  for i, row in rows {
    others = after_making(equipment, rows.filter(other => other != row))
    expect_to_come_true(forecast.each_row[i], valley, others, [row])
  }
}

// Quarry NW has failed and the tower is fading, so that no two outlooks have the same network.
fn in_five_networks() -> Equipment {
  var equipment = Equipment(:millbrook)
  equipment.break_down(quarry_northwest)
  take_steps(edit equipment, [:fade_out, :wait(30)])
  equipment
}

test "a row is for the selected outlook, beside the other ticked rows" {
  (valley, equipment) = (Valley(), in_five_networks())
  (steps, selected): (List<PowerStep>, Outlook) = each(
    ([:cut_power], :once_off),
    ([:restart, :wait(700)], :off_and_restarted),
    ([:fade_in, :wait(700)], :tower_back),
    ([:restart, :fade_in, :wait(700)], :all_on),
  )
  (raven_crag, beacon_hill) = (Row { antenna: 4, tilt: 2 }, Row { antenna: 7, tilt: 1 })
  unticked = Row { antenna: 15, tilt: 0, is_ticked: false }
  changes = Forecast(valley, equipment, [raven_crag, beacon_hill, unticked], selected).each_row

  var later = copy equipment
  take_steps(edit later, steps)
  expect_to_come_true(changes[1], valley, after_making(later, [raven_crag]), [beacon_hill])
  expect_to_come_true(changes[2], valley, after_making(later, [raven_crag, beacon_hill]), [
    unticked,
  ])
}

test "the totals start with the tower off, or once the repair is done, with every antenna on" {
  (valley, rows) = (Valley(), [Row { antenna: 4, tilt: 2 }])
  var equipment = in_five_networks()
  expect Forecast(valley, equipment, rows, :all_on).totals.keys() == Outlook.all

  equipment.obey(:cut_power)
  equipment.obey(:send_crew)
  take_steps(edit equipment, [:restart, :wait(700), :wait(399)])
  expect opening_outlook(equipment) == :once_off
  take_steps(edit equipment, [:wait(1)])
  expect opening_outlook(equipment) == :all_on

  // With nothing broken, the tower being back is the same network, and doesn't take its place.
  expect Forecast(valley, equipment, rows, :all_on).totals.keys() == [:all_on, :once_off]
}

test "while a motor is turning, the forecast is against where it will stop" {
  valley = Valley()
  var equipment = Equipment(:millbrook)
  equipment.obey(:tilt(beacon_hill_southwest, 0))
  equipment.obey(:tilt(quarry_northwest, 8))
  rows = [Row { antenna: quarry_northwest, tilt: 4 }]
  forecast = Forecast(valley, equipment, rows, :once_off)
  expect_to_come_true(forecast.totals[:right_away], valley, equipment, rows)

  equipment.obey(:cut_power)
  expect_to_come_true(forecast.totals[:once_off], valley, equipment, rows)
  expect forecast.each_row == [forecast.totals[:once_off]]
}

type Seconds = Int where 0 <= it <= 700
type PowerStep = fade_out | cut_power | fade_in | restart | wait(Seconds)

fn take_steps(edit equipment: Equipment, steps: [PowerStep]) {
  for step in steps {
    match step {
      :fade_out => equipment.obey(:fade_out)
      :cut_power => equipment.obey(:cut_power)
      :fade_in => equipment.obey(:fade_in)
      :restart => for id in 0..antenna_count {
        equipment.obey(:restart(id)) catch _ {}
      }
      :wait(seconds) => for now in 1..=seconds { equipment.tick(now) }
    }
  }
}

// The ground that has service once these steps are taken, and everything has stopped changing.
fn covered_at_rest(valley: Valley, start: Equipment, steps: [PowerStep]) -> Set<Int> {
  var equipment = copy start
  take_steps(edit equipment, steps + [:wait(700)])
  covered_cells(valley, equipment)
}

test "whenever it's asked for, and wherever the powers then come to rest, the ground was forecast" (
  tower: Tower,
  failed: AntennaId?,
  earlier: [PowerStep; 3],
  later: [PowerStep; 2],
) {
  set_time_limit(120s)
  valley = Valley()
  var equipment = Equipment(tower)
  if failed is some(id) { equipment.break_down(id) }
  take_steps(edit equipment, earlier)

  // One antenna on every tower is raised, so that any change of power makes a difference.
  rows = Tower.all.map(it => Row { antenna: it.antennas()[1], tilt: 1 })
  forecast = Forecast(valley, equipment, rows, :once_off)

  without = covered_at_rest(valley, equipment, later)
  for row in rows { equipment.obey(:tilt(row.antenna, row.tilt)) }
  with_tilts = covered_at_rest(valley, equipment, later)
  gained = grid.cells_where(cell => with_tilts.has(cell) and not without.has(cell))
  lost = grid.cells_where(cell => without.has(cell) and not with_tilts.has(cell))
  (people_gained, people_lost) = (sightings_in(valley, gained), sightings_in(valley, lost))
  expect forecast.totals.values().has(GroundChange { gained, lost, people_gained, people_lost })
}
