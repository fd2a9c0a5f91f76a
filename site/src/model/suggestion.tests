import ./towers { Tower, tower_of }

test "the quick trial of a tilt agrees with a whole new survey" {
  valley = Valley()
  var settings = forecast.network_in(Equipment(:millbrook), :once_off)
  spots = spots_of(valley, settings)
  antenna: AntennaId = each(4, 14, 18)
  tried = Setting { ..settings[antenna], tilt: 2 }
  quick = worth_covered(valley.radio, spots, antenna, settings[antenna], tried)

  settings[antenna] = tried
  heard = coverage.survey(valley.radio, settings)
  served = spots.filter(spot => heard[spot.cell].service() == :clear)
  var slow = F64(served.size)
  for id in 0..antenna_count {
    crowd = served.filter(spot => heard[spot.cell].strongest == id).sum(spot => spot.people)
    slow += min(crowd, 90.0) * 25.0
  }

  expect quick.is_near(slow, 0.001)
}

test "for any tower, it tilts only neighbors, only upward, and gains more than it loses" {
  tower = Tower.all[each(0..7)]
  suggested = suggest(Valley(), Equipment(tower))
  expect not suggested.rows.is_empty()
  for row in suggested.rows {
    expect tower_of(row.antenna) != tower and row.tilt < usual_tilt_of(row.antenna)
  }

  expect suggested.totals[:once_off].gained.size > suggested.totals[:once_off].lost.size
}

test "it doesn't tilt an antenna that has failed" {
  valley = Valley()
  var equipment = Equipment(:millbrook)
  favorite = suggest(valley, equipment).rows[0].antenna
  equipment.break_down(favorite)
  expect suggest(valley, equipment).rows.all(row => row.antenna != favorite)
}

test "it has nothing to suggest while every antenna is on as usual" {
  expect search(Valley(), radio.settings_of(Equipment(:millbrook).antennas)).is_empty()
}

test "its forecast is for the network as it is, and not as it usually is" {
  valley = Valley()
  var equipment = Equipment(:millbrook)
  equipment.break_down(14)
  suggested = suggest(valley, equipment)
  expect suggested == Forecast(valley, equipment, suggested.rows, :once_off)
}

test "it doesn't make up for a neighbor that's already fading back in" {
  valley = Valley()
  var equipment = Equipment(:millbrook)
  usual = suggest(valley, equipment)
  equipment.break_down(14)
  equipment.obey(:restart(14))
  for now in 1..=490 { equipment.tick(now) }
  suggested = suggest(valley, equipment)
  expect suggested.rows == usual.rows and suggested.each_row == usual.each_row
}
