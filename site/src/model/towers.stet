// The seven towers of the valley, and the three antennas on each.

// Positions are in meters from the map's top left corner. `bearing` is where the first antenna
// points, in degrees clockwise from north, and the other two follow at equal angles.
pub table Tower | label: Str    | x: F64  | y: F64 | bearing: Int | usual_tilts: [Tilt; 3] {
  millbrook     | "Millbrook"   | 6450.0  | 3550.0 | 30           | [7, 7, 7]
  raven_crag    | "Raven Crag"  | 3950.0  | 1450.0 | 5            | [4, 11, 8]
  beacon_hill   | "Beacon Hill" | 8650.0  | 1450.0 | 105          | [7, 11, 4]
  eastfield     | "Eastfield"   | 10950.0 | 3950.0 | 35           | [3, 3, 8]
  quarry        | "Quarry"      | 8350.0  | 5850.0 | 80           | [8, 5, 11]
  larch_wood    | "Larch Wood"  | 4150.0  | 5750.0 | 50           | [11, 5, 9]
  westmere      | "Westmere"    | 1750.0  | 3450.0 | 90           | [8, 5, 4]
}

pub const antennas_per_tower = 3
pub const antenna_count = 21
pub const steepest_tilt = 12

// Degrees below the horizon, so tilting an antenna upward makes this smaller.
pub type Tilt = Int where 0 <= it <= steepest_tilt

pub type AntennaId = Int where 0 <= it < antenna_count

// How a claim says that an antenna is on a tower. The 3 is the number of antennas on each. It's
// written out so that a slip in `antennas_per_tower` or `tower_of` can't change the claims too.
pub spec fn stands_on(antenna: Int, tower: Tower) -> Bool { antenna / 3 == Int(tower) }

pub fn tower_of(antenna: AntennaId) -> Tower {
  claim stands_on(antenna, result)

  Tower.all[antenna / antennas_per_tower]
}

pub fn Tower.antennas(self) -> List<AntennaId> {
  first = Int(self) * antennas_per_tower
  [first, first + 1, first + 2]
}

pub fn usual_tilt_of(antenna: AntennaId) -> Tilt {
  tower_of(antenna).usual_tilts[antenna % antennas_per_tower]
}

pub fn bearing_of(antenna: AntennaId) -> Int {
  (tower_of(antenna).bearing + antenna % antennas_per_tower * 120) % 360
}

// An antenna goes by its tower and the way that it faces, as in "Quarry NW".
pub fn name_of(antenna: AntennaId) -> Text {
  points = ["N", "NE", "E", "SE", "S", "SW", "W", "NW"]
  "{tower_of(antenna).label} {points[(bearing_of(antenna) + 22) / 45 % 8]}"
}

expect Tower.all.size * antennas_per_tower == antenna_count
expect Tower.all.all(tower => tower.antennas().all(antenna => tower_of(antenna) == tower))
expect Tower.quarry.antennas().map(name_of) == ["Quarry E", "Quarry S", "Quarry NW"]
