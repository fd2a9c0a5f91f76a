import ./forecast

test "the count is of the antennas whose tilts would change, however the rows were put in" (
  rows: List<Row>,
  turning: Row,
) {
  plan = Plan(rows)
  var equipment = Equipment(:millbrook)
  equipment.obey(:tilt(turning.antenna, turning.tilt))
  before = forecast.network_in(equipment, :right_away)
  after = forecast.tilted(before, plan.rows)
  expect plan.change_count(equipment)
    == List.filled_by(21, id => before[id] != after[id]).count(it => it)
  expect plan.rows.size == Set.of(rows.map(row => row.antenna)).size
}
