// The rows of a plan, as the technician edits them. What they'd do is in forecast.stet.
import ./equipment { Equipment }
import ./towers { AntennaId, Tilt }

// A row that's unticked isn't applied, but the technician still sees what it would do.
pub data Row { antenna: AntennaId, tilt: Tilt, is_ticked: Bool = true }

pub type Plan { pub readonly rows: List<Row> }
  // An antenna has one row at most.
  claim every later in 0..@rows.size {
    every earlier in 0..later { @rows[earlier].antenna != @rows[later].antenna }
  }

pub fn Plan.new(rows: [Row]) -> Plan {
  var plan = Plan { rows: [] }
  for row in rows { plan.put(row) }
  plan
}

pub fn Plan.row_for(self, id: AntennaId) -> Row? { @rows.first_where(row => row.antenna == id) }

// Replaces the antenna's row where it stands, or else adds one at the end.
pub fn Plan.put(edit self, row: Row) {
  claim @rows.has(row)
  claim every i, was in old @rows { was.antenna == row.antenna or @rows[i] == was }
  claim every other in @rows { other == row or (old @rows).has(other) }

  match @rows.find_where(other => other.antenna == row.antenna) {
    some(i) => @rows[i] = row
    none => @rows.push(row)
  }
}

pub fn Plan.remove(edit self, id: AntennaId) {
  claim @rows == (old @rows).filter(row => row.antenna != id)

  @rows.retain(row => row.antenna != id)
}

// How many motors applying it would send somewhere new.
pub fn Plan.change_count(self, equipment: Equipment) -> Int {
  @rows.count(row => row.is_ticked and row.tilt != equipment.antennas[row.antenna].wanted_tilt)
}
