// Who serves everyone in the valley, on one network.
import ./census { Headcount }
import ./coverage
import ./exchange { channels_per_antenna }
import ./grid { cell_count }
import ./radio { Setting }
import ./towers { AntennaId, antenna_count }
import ./valley { Valley }

// About three in ten people are in a call, so an antenna with more than this many starts to fill.
pub const people_per_antenna = channels_per_antenna * 5 / 2

pub type Crowds { pub readonly served: List<Headcount>, pub readonly unserved: Headcount }
  claim @served.size == antenna_count

pub fn Crowds.new(valley: Valley, settings: [Setting]) -> Crowds {
  require settings.size == antenna_count

  claim counts_everyone(result, valley, settings)

  // Everyone is counted once, and nobody under an antenna that's silent.
  claim result.served.sum() + result.unserved == valley.census.in_cell.sum()
  claim every id, count in result.served { count == 0 or (count > 0 and settings[id].power > 0) }

  var served = List.filled(antenna_count, 0), unserved = 0
  for cell in 0..cell_count {
    // Everyone on the ground so far has been counted once.
    invariant served.sum() + unserved == valley.census.in_cell[..cell].sum()
    invariant unserved == people_under(none, valley, settings, cell)

    heard = coverage.reception_at(valley.radio, settings, cell)
    count = valley.census.in_cell[cell]
    if heard.service() == :clear { served[heard.strongest] += count } else { unserved += count }
  }

  Crowds { served, unserved }
}

// An antenna serves the people on the ground with service where it's the strongest.
pub spec fn counts_everyone(crowds: Crowds, valley: Valley, settings: [Setting]) -> Bool {
  crowds.unserved == people_under(none, valley, settings, cell_count)
    and every id in 0..antenna_count {
      crowds.served[id] == people_under(id, valley, settings, cell_count)
    }
}

// The people in the cells before `end` who have this server, or who have none.
spec fn people_under(server: AntennaId?, valley: Valley, settings: [Setting], end: Int) -> Int {
  require 0 <= end <= cell_count and settings.size == antenna_count

  if end == 0 { return 0 }
  heard = coverage.reception_at(valley.radio, settings, end - 1)
  is_counted = if heard.service() == :clear { server == heard.strongest } else { server is none }
  people_under(server, valley, settings, end - 1)
    + (if is_counted { valley.census.in_cell[end - 1] } else { 0 })
}

// This goes by the figure that's shown, so 90.3 people aren't a crowd.
pub fn Crowds.is_crowded(self, id: AntennaId) -> Bool {
  // A crowd is 181 halves of a person, or 90.5, and a person is 50 sightings. These are written out
  // so as to check the limit and the rounding, and not share them.
  claim result == (@served[id] * 2 >= 181 * 50)

  census.whole_people(@served[id]) > people_per_antenna
}
