import ./drawings { cells_inside }

type Offset = Int where 0 <= it < 5

// The cells are bunched in two corners of the map, so that they touch each other and its edges.
test "an outline encloses exactly its cells" (offsets: List<(Offset, Offset, Bool)>) {
  cells: List<Cell> = offsets.map(((column, row, is_far)) => {
    cell = row * columns + column
    if is_far { cell_count - 1 - cell } else { cell }
  })

  var expected = List<Cell>()
  for cell in cells.sorted() {
    if expected.last() != cell { expected.push(cell) }
  }

  expect cells_inside(around(cells)) == expected
}

test "a contour runs where the slope reaches its level" {
  slope = List.filled_by(cell_count, cell => F64(cell % columns))
  expect cells_inside(above(slope, 99.5)).size == 28 * rows
  expect above(slope, 500.0) == ""
  expect cells_inside(above(slope, -1.0)).size == cell_count
}
