import ./equipment { Equipment }
import ./terrain

// On a plain, nothing is in a shadow, so a signal can be worked out by hand.
fn radio_on_plain() -> Radio { Radio(List.filled(cell_count, 100.0)) }

fn dbm(radio_waves: Radio, setting: Setting, x: F64, y: F64) -> F64 {
  westmere_east = 18
  10.0 * radio_waves.signal(westmere_east, setting, grid.cell_at(grid.point(x, y))).log10()
}

test "a signal follows the distance, the tilt, the power and the bearing" {
  plain = radio_on_plain()

  // This is 2 km east of Westmere, and 1.1° below its top: -78 - 42 log 2, less what's off the
  // beam.
  expect dbm(plain, Setting { tilt: 1, power: 30 }, 3750.0, 3450.0).is_near(-93.1, 0.1)
  expect dbm(plain, Setting { tilt: 8, power: 30 }, 3750.0, 3450.0).is_near(-104.8, 0.1)
  expect dbm(plain, Setting { tilt: 1, power: 25 }, 3750.0, 3450.0).is_near(-103.1, 0.1)

  // This is as far away, but to the north, where only a side lobe reaches.
  expect dbm(plain, Setting { tilt: 1, power: 30 }, 1750.0, 1450.0).is_near(-112.9, 0.1)
}

test "a ridge casts a shadow behind it, and none in front" {
  ridged = Radio(List.filled_by(cell_count, cell => {
    if 28 <= cell % grid.columns <= 30 { 200.0 } else { 100.0 }
  }))

  (plain, setting) = (radio_on_plain(), Setting { tilt: 1, power: 30 })
  expect dbm(ridged, setting, 3750.0, 3450.0) < dbm(plain, setting, 3750.0, 3450.0) - 15.0
  expect dbm(ridged, setting, 2550.0, 3450.0) == dbm(plain, setting, 2550.0, 3450.0)
}

test "a weak signal is a hole, and a crowded one is interference" {
  expect service_from(2e-11, 2e-11) == :hole
  expect service_from(1e-9, 2e-9) == :clear
  expect service_from(1e-9, 3e-9) == :interference
}

test "switching Millbrook off opens a hole in the town" {
  valley = Radio(terrain.survey_heights())
  town = grid.cell_at(grid.point(6150.0, 3750.0))
  var equipment = Equipment(:millbrook)
  heard = reception_at(valley, radio.settings_of(equipment.antennas), town)
  expect heard.service() == :clear and towers.name_of(heard.strongest) == "Millbrook W"

  equipment.obey(:cut_power)
  expect survey(valley, radio.settings_of(equipment.antennas))[town].service() == :hole
}
