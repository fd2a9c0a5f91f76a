import ./terrain

const quarry_northwest = 14
const beacon_hill_southwest = 7

fn covered_cells(radio: Radio, equipment: Equipment) -> Set<Int> {
  heard = coverage.survey(radio, radio_settings(equipment))
  var covered = Set<Int>()
  for cell, reception in heard {
    if reception.service() == :clear { covered.add(cell) }
  }

  covered
}

fn radio_settings(equipment: Equipment) -> List<Setting> {
  equipment.antennas.map(antenna => Setting { tilt: antenna.tilt, power: antenna.power })
}

// Makes the moves with real orders, waits for the motors, and checks the report against that.
fn expect_to_come_true(change: GroundChange, radio: Radio, start: Equipment, moves: [Move]) {
  var equipment = copy start
  for move in moves { equipment.obey(:tilt(move.antenna, move.tilt)) }
  for now in 1..100 { equipment.tick(now) }
  (before, after) = (covered_cells(radio, start), covered_cells(radio, equipment))
  expect change.lost.all(cell => before.has(cell) and not after.has(cell))
  expect change.gained.all(cell => after.has(cell) and not before.has(cell))
  expect after.size == before.size + change.gained.size - change.lost.size
  expect change.lost.size > 0 and change.gained.size > 0
}

test "the reported ground is what really changes when the tilts are made" {
  valley = Radio(terrain.survey_heights())
  moves = [
    Move { antenna: quarry_northwest, tilt: 4 },
    Move { antenna: beacon_hill_southwest, tilt: 3 },
  ]
  var equipment = Equipment(:millbrook)
  suggestion = assess(valley, equipment, moves)
  expect_to_come_true(suggestion.right_away, valley, equipment, moves)

  equipment.obey(:cut_power)
  expect_to_come_true(suggestion.once_off, valley, equipment, moves)

  equipment.obey(:tilt(quarry_northwest, 4))
  for now in 1..100 { equipment.tick(now) }
  expect_to_come_true(suggestion.each_move[1], valley, equipment, moves[1..])
}

test "a move that's left out has its own report, and no part in the total" {
  valley = Radio(terrain.survey_heights())
  equipment = Equipment(:millbrook)
  chosen = assess(valley, equipment, [Move { antenna: quarry_northwest, tilt: 4 }])
  left_out =
    assess(valley, equipment, [Move { antenna: quarry_northwest, tilt: 4, is_chosen: false }])
  expect left_out.once_off.gained.is_empty() and left_out.once_off.lost.is_empty()
  expect left_out.each_move == [chosen.once_off]
}
