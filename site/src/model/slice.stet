// A slice through the land in the direction that an antenna faces.
import ./grid { Cell, Point }
import ./radio
import ./terrain
import ./towers { AntennaId, bearing_of, tower_of }

pub const step_meters = 50.0
pub const longest_meters = 5000.0

pub data Station { meters: F64, height: F64, at: Point }

pub fn Station.cell(self) -> Cell { grid.cell_at(@at) }

// The stations run from the foot of the tower to the edge of the map, or for 5 km.
pub fn stations_before(antenna: AntennaId) -> List<Station> {
  bearing = F64(bearing_of(antenna)).to_radians()
  var stations = List<Station>(), meters = 0.0
  while meters <= longest_meters {
    at = radio.position_of(tower_of(antenna)) + grid.point(bearing.sin(), -bearing.cos()) * meters
    if not (0.0 <= at.x < grid.width and 0.0 <= at.y < grid.height) { break }
    stations.push(Station { meters, height: max(terrain.height_at(at), terrain.lake_level), at })
    meters += step_meters
  }

  stations
}

// Where a ray from the top of the mast meets the ground or leaves the slice, as a distance and a
// height.
pub fn ray_end(stations: [Station], degrees_down: F64) -> (F64, F64) {
  (top, slope) = (stations[0].height + radio.mast_meters, degrees_down.to_radians().tan())
  hit = stations.first_where(station => top - slope * station.meters <= station.height)
  meters = (hit else stations[stations.size - 1]).meters
  (meters, top - slope * meters)
}

test "a slice follows the antenna's bearing, and stops at the edge of the map" {
  westmere_east = stations_before(18)
  expect westmere_east.size == 101
    and grid.distance(westmere_east[100].at, grid.point(6750.0, 3450.0)) < 0.01

  // Raven Crag is 1,450 m from the top of the map.
  expect stations_before(3).last()?.meters == 1450.0
}

test "a steep ray lands near the mast, and a level one carries on until a hill stops it" {
  var plain = List.filled_by(101, i => Station {
    meters: F64(i) * 50.0,
    height: 100.0,
    at: grid.point(0.0, 0.0),
  })

  expect ray_end(plain, 10.0).0 == 250.0
  expect ray_end(plain, 0.0) == (5000.0, 140.0)
  plain[30].height = 150.0
  expect ray_end(plain, 0.0) == (1500.0, 140.0)
}
