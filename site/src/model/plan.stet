// The rows of a plan, as the technician edits them. What they'd do is in forecast.stet.
import ./equipment { Equipment }
import ./forecast { Move }
import ./towers { AntennaId }

pub type Plan { pub readonly moves: List<Move> }
  // An antenna has one row at most.
  claim every later in 0..@moves.size {
    every earlier in 0..later { @moves[earlier].antenna != @moves[later].antenna }
  }

pub fn Plan.new(moves: [Move]) -> Plan {
  var plan = Plan { moves: [] }
  for move in moves { plan.put(move) }
  plan
}

pub fn Plan.row_for(self, id: AntennaId) -> Move? { @moves.first_where(move => move.antenna == id) }

// Replaces the antenna's row where it stands, or else adds one at the end.
pub fn Plan.put(edit self, move: Move) {
  claim @moves.has(move)
  claim every i, was in old @moves { was.antenna == move.antenna or @moves[i] == was }
  claim every row in @moves { row == move or (old @moves).has(row) }

  match @moves.find_where(row => row.antenna == move.antenna) {
    some(i) => @moves[i] = move
    none => @moves.push(move)
  }
}

pub fn Plan.remove(edit self, id: AntennaId) {
  claim @moves == (old @moves).filter(move => move.antenna != id)

  @moves.retain(move => move.antenna != id)
}

// How many motors applying it would send somewhere new.
pub fn Plan.change_count(self, equipment: Equipment) -> Int {
  @moves.count(move => move.is_chosen and move.tilt != equipment.antennas[move.antenna].wanted_tilt)
}

test "the count is of the antennas whose tilts would change, however the rows were put in" (
  moves: List<Move>,
  turning: Move,
) {
  plan = Plan(moves)
  var equipment = Equipment(:millbrook)
  equipment.obey(:tilt(turning.antenna, turning.tilt))
  before = forecast.network_in(equipment, :right_away)
  after = forecast.tilted(before, plan.moves)
  expect plan.change_count(equipment)
    == List.filled_by(21, id => before[id] != after[id]).count(it => it)
  expect plan.moves.size == Set.of(moves.map(move => move.antenna)).size
}
