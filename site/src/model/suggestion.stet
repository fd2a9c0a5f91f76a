// A set of tilts to try, together with the ground that they would gain and lose.
import ./coverage
import ./equipment { Equipment }
import ./grid { Cell, cell_count }
import ./radio { Radio, Setting }
import ./towers { AntennaId, Tilt, antenna_count, tower_of }

// The technician can leave any move out, and still sees what it would do.
pub data Move { antenna: AntennaId, tilt: Tilt, is_chosen: Bool = true }

pub type GroundChange { pub readonly gained: List<Cell>, pub readonly lost: List<Cell> }

// Only `assess` can make one of these, so no tilt is suggested without its report.
pub type Suggestion {
  pub readonly moves: List<Move>,
  // What the chosen moves do together once the tower is off, and at the power it has now.
  pub readonly once_off: GroundChange,
  pub readonly right_away: GroundChange,
  // What each move adds to the other chosen ones, once the tower is off.
  pub readonly each_move: List<GroundChange>,
}
  claim @each_move.size == @moves.size

pub fn assess(radio: Radio, equipment: Equipment, moves: [Move]) -> Suggestion {
  claim result.moves == moves
  claim tells_all(result.once_off, radio, outage(equipment), tilted(outage(equipment), moves))
  claim tells_all(result.right_away, radio, settled(equipment), tilted(settled(equipment), moves))
  claim every i, move in moves {
    tells_all(
      result.each_move[i],
      radio,
      with_others(equipment, moves, move.antenna, equipment.antennas[move.antenna].wanted_tilt),
      with_others(equipment, moves, move.antenna, move.tilt),
    )
  }

  Suggestion {
    moves,
    once_off: compare(radio, outage(equipment), tilted(outage(equipment), moves)),
    right_away: compare(radio, settled(equipment), tilted(settled(equipment), moves)),
    each_move: moves.map(move => {
      before =
        with_others(equipment, moves, move.antenna, equipment.antennas[move.antenna].wanted_tilt)
      compare(radio, before, with_others(equipment, moves, move.antenna, move.tilt))
    }),
  }
}

spec fn can_call(radio: Radio, settings: [Setting], cell: Cell) -> Bool {
  coverage.reception_at(radio, settings, cell).service() == :clear
}

// Each list has exactly the cells that change its way, and none of them twice.
spec fn tells_all(change: GroundChange, radio: Radio, before: [Setting], after: [Setting]) -> Bool {
  (every cell in 0..cell_count {
    change.lost.has(cell) == (can_call(radio, before, cell) and not can_call(radio, after, cell))
  })
    and (every cell in 0..cell_count {
      change.gained.has(cell)
        == (can_call(radio, after, cell) and not can_call(radio, before, cell))
    })
    and is_rising(change.lost)
    and is_rising(change.gained)
}

spec fn is_rising(cells: [Cell]) -> Bool {
  every i in 1..cells.size { cells[i - 1] < cells[i] }
}

fn compare(radio: Radio, before: [Setting], after: [Setting]) -> GroundChange {
  claim tells_all(result, radio, before, after)

  var gained = List<Cell>(), lost = List<Cell>()
  for cell in 0..cell_count {
    was_covered = coverage.reception_at(radio, before, cell).service() == :clear
    is_covered = coverage.reception_at(radio, after, cell).service() == :clear
    if is_covered and not was_covered { gained.push(cell) }
    if was_covered and not is_covered { lost.push(cell) }
  }

  GroundChange { gained, lost }
}

// The network as it will be when its motors have stopped turning.
pub fn settled(equipment: Equipment) -> List<Setting> {
  claim result.size == antenna_count
  claim every id, antenna in equipment.antennas {
    result[id].tilt == antenna.wanted_tilt and result[id].power == antenna.power
  }

  equipment.antennas.map(antenna => Setting { tilt: antenna.wanted_tilt, power: antenna.power })
}

// The same, with the tower under repair switched off.
pub fn outage(equipment: Equipment) -> List<Setting> {
  claim result.size == antenna_count
  claim every id in 0..antenna_count {
    result[id].tilt == equipment.antennas[id].wanted_tilt
      and result[id].power
        == (if tower_of(id) == equipment.tower { 0 } else { equipment.antennas[id].power })
  }

  List.filled_by(antenna_count, id => {
    antenna = equipment.antennas[id]
    power = if tower_of(id) == equipment.tower { 0 } else { antenna.power }
    Setting { tilt: antenna.wanted_tilt, power }
  })
}

pub fn tilted(settings: [Setting], moves: [Move]) -> List<Setting> {
  require settings.size == antenna_count

  claim result.size == settings.size
  claim every id, setting in settings {
    result[id].power == setting.power and result[id].tilt == tilt_after(moves, id, setting.tilt)
  }

  var after: List<Setting> = settings
  for move in moves {
    if move.is_chosen { after[move.antenna].tilt = move.tilt }
  }

  after
}

// The last chosen move for an antenna decides its tilt.
pub spec fn tilt_after(moves: [Move], id: Int, start: Tilt) -> Tilt {
  last = moves.last() else return start
  if last.is_chosen and last.antenna == id {
    last.tilt
  } else {
    tilt_after(moves[..moves.size - 1], id, start)
  }
}

// The outage with all the chosen moves made, except that one antenna has the given tilt.
fn with_others(equipment: Equipment, moves: [Move], id: AntennaId, tilt: Tilt) -> List<Setting> {
  claim result.size == antenna_count
  claim every other, antenna in equipment.antennas {
    result[other].tilt
      == (if other == id { tilt } else { tilt_after(moves, other, antenna.wanted_tilt) })
  }

  claim every other, antenna in equipment.antennas {
    result[other].power == (if other / 3 == Int(equipment.tower) { 0 } else { antenna.power })
  }

  var settings = tilted(outage(equipment), moves)
  settings[id].tilt = tilt
  settings
}
