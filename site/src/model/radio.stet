// How strongly each antenna is heard in each cell. A signal weakens with distance, behind hills,
// and away from the middle of its beam, and a tilt moves that beam up or down.
import ./antenna { Antenna, Power, decibels_per_step, full_power }
import ./grid { Cell, Point, cell_count }
import ./terrain
import ./towers { AntennaId, Tilt, Tower, antenna_count, antennas_per_tower }

pub const mast_meters = 40.0

// How wide a beam is, between the angles at which it has half its strength.
pub const beam_height_degrees = 7.0
const beam_width_degrees = 70.0

// These are in dBm. However near a phone is, it hears no more than the second.
const signal_at_one_km = -78.0
const strongest_signal = -60.0

// Angles below the horizon are kept in tenths of a degree, up to this many either way.
const steepest_angle = 300

// What the air sees of an antenna.
pub data Setting { tilt: Tilt, power: Power }

pub fn settings_of(antennas: [Antenna]) -> List<Setting> {
  claim result.size == antennas.size
  claim every id, antenna in antennas {
    result[id].power == antenna.power and result[id].tilt == antenna.tilt
  }

  antennas.map(antenna => Setting { tilt: antenna.tilt, power: antenna.power })
}

// All that doesn't depend on a setting, worked out once.
pub type Radio {
  // For each antenna and cell, the milliwatts heard at full power if the beam were aimed there.
  best_signals: List<List<F64>>,
  // For each tower and cell, how far below the horizon the cell is.
  angles: List<List<Int>>,
  // The share of a signal that's left, for each angle off the beam, and for each power.
  beam_shares: List<F64>,
  power_shares: List<F64>,
}
  // The tables have an entry for every antenna, cell, tilt and power, so a lookup can't miss.
  // A tilt is multiplied by 10 because angles are in tenths of a degree.
  claim @best_signals.size == antenna_count
    and every row in @best_signals { row.size == cell_count }
  claim @angles.size == Tower.all.size and every row in @angles { row.size == cell_count }
  claim every row in @angles {
    every angle in row { angle.abs() <= steepest_angle }
  }
  claim @beam_shares.size > steepest_angle + towers.steepest_tilt * 10
  claim @power_shares.size > full_power

pub fn Radio.new(heights: [F64]) -> Radio {
  var best_signals = List<List<F64>>(), angles = List<List<Int>>()
  for done, tower in Tower.all {
    invariant best_signals.size == done * antennas_per_tower and angles.size == done
    invariant every row in best_signals { row.size == cell_count }

    paths = List.filled_by(cell_count, cell => trace_path(heights, tower, cell))
    angles.push(paths.map(path => path.angle))
    for id in tower.antennas() { best_signals.push(paths.map(path => best_signal(path, id))) }
  }

  widest_miss = steepest_angle + towers.steepest_tilt * 10
  Radio {
    best_signals,
    angles,
    beam_shares: List.filled_by(widest_miss + 1, tenths => {
      from_decibels(-beam_loss(F64(tenths) / 10.0, beam_height_degrees))
    }),
    power_shares: List.filled_by(full_power + 1, power => {
      from_decibels(F64((power - full_power) * decibels_per_step))
    }),
  }
}

// The milliwatts that reach a cell from one antenna.
pub fn Radio.signal(self, id: AntennaId, setting: Setting, cell: Cell) -> F64 {
  claim never panics
  claim if setting.power == 0 { result == 0.0 }

  if setting.power == 0 { return 0.0 }
  miss = (@angles[id / antennas_per_tower][cell] - setting.tilt * 10).abs()
  @best_signals[id][cell] * @beam_shares[miss] * @power_shares[setting.power]
}

pub fn from_decibels(decibels: F64) -> F64 { (10.0).pow(decibels / 10.0) }

pub fn position_of(tower: Tower) -> Point { grid.point(tower.x, tower.y) }

// The height at which a phone or a mast stands, which on the lake is the water's.
pub fn surface_at(heights: [F64], at: Point) -> F64 {
  max(heights[grid.cell_at(at)], terrain.lake_level)
}

// The way from the top of a tower to a cell.
data SignalPath { bearing: F64, angle: Int where it.abs() <= steepest_angle, dbm: F64 }

fn trace_path(heights: [F64], tower: Tower, cell: Cell) -> SignalPath {
  (from, to) = (position_of(tower), grid.center_of(cell))
  meters = max(grid.distance(from, to), 30.0)
  top = surface_at(heights, from) + mast_meters
  fall = top - surface_at(heights, to) - 2.0

  // The hill that matters is the one that rises furthest into the line of sight.
  var obstruction = -100.0
  steps = (meters / 150.0).to_int_clamped()
  for step in 1..steps {
    along = F64(step) / F64(steps)
    rise = surface_at(heights, from + (to - from) * along) - (top - fall * along)
    obstruction = max(obstruction, rise)
  }

  degrees_down = fall.atan2(meters).to_degrees()
  SignalPath {
    bearing: (to.x - from.x).atan2(from.y - to.y).to_degrees(),
    angle: (degrees_down * 10.0).round().to_int_clamped(-steepest_angle, steepest_angle),
    dbm: signal_at_one_km - 42.0 * (meters / 1000.0).log10() - shadow_loss(obstruction),
  }
}

// A signal bends round a hilltop, so its shadow has a soft edge.
fn shadow_loss(obstruction_meters: F64) -> F64 {
  if obstruction_meters < -8.0 { 0.0 } else { 9.0 * (1.0 + (obstruction_meters + 8.0) / 10.0).ln() }
}

fn best_signal(path: SignalPath, id: AntennaId) -> F64 {
  turn = (path.bearing - F64(towers.bearing_of(id)) + 180.0).floor_mod(360.0) - 180.0
  from_decibels(min(path.dbm, strongest_signal) - beam_loss(turn, beam_width_degrees))
}

// The usual model of a panel antenna: a parabola in decibels, which levels off at the side lobes.
fn beam_loss(degrees_off: F64, beam_degrees: F64) -> F64 {
  min(12.0 * (degrees_off / beam_degrees).powi(2), 22.0)
}
