// Searches for tilts that make up for the tower being off. It only proposes them, and what they'd
// really do is worked out afresh, in suggestion.stet.
import ./coverage
import ./equipment { Equipment }
import ./grid { Cell }
import ./radio { Radio, Setting }
import ./suggestion { Move, Suggestion }
import ./towers { AntennaId, Tilt, antenna_count, usual_tilt_of }
import ./valley { Valley }

// Keeping one person in touch is worth this many hectares of empty ground.
const hectares_per_person = 25.0

// A move has to win back at least this many hectares, or their worth in people.
const least_worth = 25.0

const most_rounds = 7

// What one cell hears, in enough detail to try another tilt of any one antenna.
data Spot { cell: Cell, worth: F64, strongest: AntennaId, signal: F64, runner_up: F64, total: F64 }

pub fn suggest(valley: Valley, equipment: Equipment) -> Suggestion {
  suggestion.assess(valley.radio, equipment, search(valley, suggestion.outage(equipment)))
}

// Each round makes the one change of tilt that helps most. The moves are in that order.
fn search(valley: Valley, start: [Setting]) -> List<Move> {
  var settings: List<Setting> = start, tilts = Map<AntennaId, Tilt>()
  for _ in 0..most_rounds {
    move = best_move(valley, settings) else break
    settings[move.antenna].tilt = move.tilt
    tilts[move.antenna] = move.tilt
  }

  tilts
    .map((antenna, tilt) => Move { antenna, tilt })
    .filter(move => move.tilt != start[move.antenna].tilt)
}

fn best_move(valley: Valley, settings: [Setting]) -> Move? {
  spots = spots_of(valley, settings)
  var best: Move? = none
  var best_worth = worth_covered(valley.radio, spots, 0, settings[0], settings[0]) + least_worth
  for antenna in 0..antenna_count {
    now = settings[antenna]
    if now.power == 0 { continue }

    // An antenna is never sent below its usual tilt. Of equals, the one nearest to that wins.
    for tilt in reverse 0..=usual_tilt_of(antenna) {
      worth = worth_covered(valley.radio, spots, antenna, now, Setting { ..now, tilt })
      if worth > best_worth { (best, best_worth) = (Move { antenna, tilt }, worth) }
    }
  }

  best
}

// The aim is to keep the service that there was, so ground that never had any is left out.
fn spots_of(valley: Valley, settings: [Setting]) -> List<Spot> {
  var spots = List<Spot>()
  for cell in 0..grid.cell_count {
    if valley.usual_service[cell] != :clear { continue }
    worth = 1.0 + valley.people[cell] * hectares_per_person
    var spot = Spot { cell, worth, strongest: 0, signal: 0.0, runner_up: 0.0, total: 0.0 }
    for id in 0..antenna_count {
      signal = valley.radio.signal(id, settings[id], cell)
      spot.total += signal
      spot.runner_up = max(spot.runner_up, min(signal, spot.signal))
      if signal > spot.signal { (spot.strongest, spot.signal) = (id, signal) }
    }

    spots.push(spot)
  }

  spots
}

fn worth_covered(radio: Radio, spots: [Spot], id: AntennaId, from: Setting, to: Setting) -> F64 {
  var worth = 0.0
  for spot in spots {
    signal = radio.signal(id, to, spot.cell)
    best_other = if spot.strongest == id { spot.runner_up } else { spot.signal }
    total = spot.total - radio.signal(id, from, spot.cell) + signal
    if coverage.service_from(max(signal, best_other), total) == :clear { worth += spot.worth }
  }

  worth
}
