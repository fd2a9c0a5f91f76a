// Searches for tilts that make up for the tower being off. It only proposes them, and what they'd
// really do is worked out afresh, in forecast.stet.
import ./coverage
import ./crowds { people_per_antenna }
import ./equipment { Equipment }
import ./grid { Cell }
import ./radio { Radio, Setting }
import ./forecast { Forecast }
import ./plan { Row }
import ./towers { AntennaId, Tilt, antenna_count, usual_tilt_of }
import ./valley { Valley }

// Keeping one person in touch is worth this many hectares of empty ground.
const hectares_per_person = 25.0

// A tilt has to win back at least this many hectares, or their worth in people.
const least_worth = 25.0

const most_rounds = 7

data Heard { antenna: AntennaId = 0, signal: F64 = 0.0 }

// What one cell hears, in enough detail to try another tilt of any one antenna.
data Spot {
  cell: Cell,
  people: F64,
  strongest: Heard = Heard {},
  runner_up: Heard = Heard {},
  total: F64 = 0.0,
}

pub fn suggest(valley: Valley, equipment: Equipment) -> Forecast {
  rows = search(valley, forecast.network_in(equipment, :once_off))
  Forecast(valley, equipment, rows, :once_off)
}

// Each round makes the one change of tilt that helps most. The rows are in that order.
fn search(valley: Valley, start: [Setting]) -> List<Row> {
  var settings: List<Setting> = start, tilts = Map<AntennaId, Tilt>()
  for _ in 0..most_rounds {
    row = best_row(valley, settings) else break
    settings[row.antenna].tilt = row.tilt
    tilts[row.antenna] = row.tilt
  }

  tilts
    .map((antenna, tilt) => Row { antenna, tilt })
    .filter(row => row.tilt != start[row.antenna].tilt)
}

fn best_row(valley: Valley, settings: [Setting]) -> Row? {
  spots = spots_of(valley, settings)
  var best: Row? = none
  var best_worth = worth_covered(valley.radio, spots, 0, settings[0], settings[0]) + least_worth
  for antenna in 0..antenna_count {
    now = settings[antenna]
    if now.power == 0 { continue }

    // An antenna is never sent below its usual tilt. Of equals, the one nearest to that wins.
    for tilt in reverse 0..=usual_tilt_of(antenna) {
      worth = worth_covered(valley.radio, spots, antenna, now, Setting { ..now, tilt })
      if worth > best_worth { (best, best_worth) = (Row { antenna, tilt }, worth) }
    }
  }

  best
}

// The aim is to keep the service that there was, so ground that never had any is left out.
fn spots_of(valley: Valley, settings: [Setting]) -> List<Spot> {
  var spots = List<Spot>()
  for cell in 0..grid.cell_count {
    if valley.usual_service[cell] != :clear { continue }
    var spot = Spot { cell, people: valley.people[cell] }
    for antenna in 0..antenna_count {
      signal = valley.radio.signal(antenna, settings[antenna], cell)
      spot.total += signal
      if signal > spot.strongest.signal {
        spot.runner_up = replace(edit spot.strongest, Heard { antenna, signal })
      } else if signal > spot.runner_up.signal {
        spot.runner_up = Heard { antenna, signal }
      }
    }

    spots.push(spot)
  }

  spots
}

// The ground and the people that are served once one antenna's setting has changed. Those for whom
// an antenna has no room don't count, which spreads the load over several neighbors.
fn worth_covered(radio: Radio, spots: [Spot], id: AntennaId, from: Setting, to: Setting) -> F64 {
  var hectares = 0.0, loads = List.filled(antenna_count, 0.0)
  for spot in spots {
    signal = radio.signal(id, to, spot.cell)
    rival = if spot.strongest.antenna == id { spot.runner_up } else { spot.strongest }
    total = spot.total - radio.signal(id, from, spot.cell) + signal
    if coverage.service_from(max(signal, rival.signal), total) != :clear { continue }
    hectares += 1.0
    loads[if signal > rival.signal { id } else { rival.antenna }] += spot.people
  }

  hectares + loads.sum(load => min(load, F64(people_per_antenna))) * hectares_per_person
}
