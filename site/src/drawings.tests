// Helpers that read a drawing back, for the tests of other files.
import ./model/grid { Cell, Point }

fn points_in(ring: Str) -> List<Point> {
  spaced = ring.replace("Q", " ").replace("L", " ").replace("Z", " ").replace("h0", " ")
  numbers = spaced.words().list().map(word => word.to_float() else panic("{word} isn't a number"))
  List.filled_by(numbers.size / 2, i => grid.point(numbers[2 * i], numbers[2 * i + 1]))
}

// The points of each separate piece of an SVG path.
pub fn pieces_of(path: Str) -> List<List<Point>> {
  path.split('M').list().filter(piece => not piece.is_empty()).map(points_in)
}

// The cells whose centers a path encloses. Those have an odd number of its sides to their west.
pub fn cells_inside(path: Str) -> List<Cell> {
  var crossings = List.filled(grid.rows, List<F64>())
  for ring in pieces_of(path) {
    for i, from in ring {
      to = ring[(i + 1) % ring.size]
      for row in 0..grid.rows {
        y = (F64(row) + 0.5) * grid.cell_meters
        if (from.y <= y) == (to.y <= y) { continue }
        crossings[row].push(from.x + (to.x - from.x) * (y - from.y) / (to.y - from.y))
      }
    }
  }

  var inside = List<Cell>()
  for cell in 0..grid.cell_count {
    to_the_west = crossings[cell / grid.columns].count(x => x < grid.center_of(cell).x)
    if to_the_west % 2 == 1 { inside.push(cell) }
  }

  inside
}
