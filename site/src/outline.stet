// Traces the edge of an area of cells, by marching squares, and writes it as an SVG path.
import ./model/grid { Cell, Point, cell_count, columns, rows }

// The cells' centers are the nodes, and a ring of nodes outside the map closes every loop.
const nodes_across = columns + 2
const node_count = nodes_across * (rows + 2)

// The ground where `values`, which has one for each cell, is at least `level`.
pub fn above(values: [F64], level: F64) -> Text {
  var path = ""
  for ring in trace(values, level) { add_smooth_ring(edit path, ring) }
  path
}

pub fn around(cells: [Cell]) -> Text {
  var values = List.filled(cell_count, 0.0)
  for cell in cells { values[cell] = 1.0 }
  above(values, 0.5)
}

// An open line through the points.
pub fn line(points: [Point]) -> Text { "M" + points.map(coordinates).join("L") }

pub fn coordinates(at: Point) -> Text { "{at.x.round()} {at.y.round()}" }

fn trace(values: [F64], level: F64) -> List<List<Point>> {
  var margins = List.filled(node_count, -0.000001)
  for cell, value in values {
    margins[(cell / columns + 1) * nodes_across + cell % columns + 1] = value - level
  }

  var next_edges = link_edges(margins), rings = List<List<Point>>()
  while not next_edges.is_empty() {
    var edge = next_edges.key_at(0), ring = List<Point>()
    while next_edges.swap_remove(edge) is some(next) {
      ring.push(crossing(margins, edge))
      edge = next
    }

    rings.push(ring)
  }

  rings
}

// Says which edge the outline crosses after each one that it crosses. The edge that runs east from
// node n is number 2n, and the one that runs south is 2n + 1.
fn link_edges(margins: [F64]) -> Map<Int, Int> {
  var next_edges = Map<Int, Int>()
  for node in 0..node_count - nodes_across - 1 {
    south = node + nodes_across
    is_in = margins[node] >= 0.0
    if is_in == (margins[node + 1] >= 0.0)
        and is_in == (margins[south] >= 0.0)
        and is_in == (margins[south + 1] >= 0.0) {
      continue
    }

    // These go clockwise round the square, and each edge follows the corner with the same index.
    corners = [node, node + 1, south + 1, south].map(corner => margins[corner] >= 0.0)
    edges = [2 * node, 2 * (node + 1) + 1, 2 * south, 2 * node + 1]
    for side in 0..4 {
      if corners[side] or not corners[(side + 1) % 4] { continue }
      var exit = side + 1
      while corners[(exit + 1) % 4] { exit += 1 }
      next_edges[edges[side]] = edges[exit % 4]
    }
  }

  next_edges
}

fn crossing(margins: [F64], edge: Int) -> Point {
  from = edge / 2
  to = if edge % 2 == 0 { from + 1 } else { from + nodes_across }
  share = margins[from] / (margins[from] - margins[to])
  position_of(from) + (position_of(to) - position_of(from)) * share
}

fn position_of(node: Int) -> Point {
  grid.point(F64(node % nodes_across) - 0.5, F64(node / nodes_across) - 0.5) * grid.cell_meters
}

// The curve runs through the middle of each side, and bends toward each corner.
fn add_smooth_ring(edit path: Text, ring: [Point]) {
  path.add("M{coordinates((ring[ring.size - 1] + ring[0]) * 0.5)}")
  for i, corner in ring {
    middle = (corner + ring[(i + 1) % ring.size]) * 0.5
    path.add("Q{coordinates(corner)} {coordinates(middle)}")
  }

  path.add("Z")
}
