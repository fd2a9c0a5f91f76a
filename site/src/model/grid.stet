// The valley is divided into square cells of one hectare, which are numbered row by row.
import vectors { Vec2 }

pub const columns = 128
pub const rows = 72
pub const cell_count = columns * rows
pub const cell_meters = 100.0
pub const width = F64(columns) * cell_meters
pub const height = F64(rows) * cell_meters

// Meters east and south of the map's top left corner.
pub type Point = Vec2<F64>

pub type Cell = Int where 0 <= it < cell_count

pub fn point(x: F64, y: F64) -> Point { Vec2 { x, y } }

pub fn distance(from: Point, to: Point) -> F64 { (to - from).length() }

pub fn center_of(cell: Cell) -> Point {
  point(F64(cell % columns) + 0.5, F64(cell / columns) + 0.5) * cell_meters
}

// A point that's off the map belongs to the nearest cell on its edge.
pub fn cell_at(at: Point) -> Cell {
  column = (at.x / cell_meters).to_int_clamped(0, columns - 1)
  row = (at.y / cell_meters).to_int_clamped(0, rows - 1)
  row * columns + column
}

pub fn cells_where(is_wanted: fn(Cell) -> Bool) -> List<Cell> {
  var cells = List<Cell>()
  for cell in 0..cell_count {
    if is_wanted(cell) { cells.push(cell) }
  }

  cells
}

test "a cell's center is in that cell" (cell: Cell) { expect cell_at(center_of(cell)) == cell }

expect cell_at(point(-5.0, 99999.0)) == (rows - 1) * columns
