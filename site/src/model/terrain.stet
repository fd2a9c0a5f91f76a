// The shape of the land: hills that were placed by hand, and roughened with noise.
import extra/perlin
import ./grid { Point, point }

pub const lake_level = 60.0

const valley_floor = 105.0
const roughness = perlin.Noise { grid_spacing: 2600.0, seed: 11, octaves: 4, gain: 0.45 }

// A hill that has a negative height is a hollow.
data Hill { x: F64, y: F64, radius: F64, height: F64 }

const hills: List<Hill> = [
  Hill { x: 6450.0, y: 3450.0, radius: 600.0, height: 55.0 },
  Hill { x: 3850.0, y: 1250.0, radius: 1000.0, height: 130.0 },
  Hill { x: 2300.0, y: 300.0, radius: 1200.0, height: 130.0 },
  Hill { x: 6100.0, y: 200.0, radius: 1100.0, height: 150.0 },
  Hill { x: 8700.0, y: 1300.0, radius: 950.0, height: 130.0 },
  Hill { x: 11900.0, y: 700.0, radius: 1300.0, height: 230.0 },
  Hill { x: 11000.0, y: 3950.0, radius: 700.0, height: 70.0 },
  Hill { x: 8400.0, y: 6000.0, radius: 900.0, height: 115.0 },
  Hill { x: 12300.0, y: 6700.0, radius: 1200.0, height: 190.0 },
  Hill { x: 4200.0, y: 5950.0, radius: 950.0, height: 115.0 },
  Hill { x: 6200.0, y: 7200.0, radius: 900.0, height: 110.0 },
  Hill { x: 1650.0, y: 3350.0, radius: 700.0, height: 70.0 },
  Hill { x: 200.0, y: 1500.0, radius: 900.0, height: 120.0 },
  Hill { x: 5200.0, y: 4500.0, radius: 450.0, height: 75.0 },
  Hill { x: 7900.0, y: 2900.0, radius: 450.0, height: 70.0 },
  Hill { x: 1300.0, y: 5700.0, radius: 1100.0, height: -105.0 },
  Hill { x: 2500.0, y: 4800.0, radius: 600.0, height: -55.0 },
]

// Meters above the sea. Under the lake, it's the height of the lake's bed.
pub fn height_at(at: Point) -> F64 {
  var height = valley_floor + 42.0 * roughness.sample(at.x, at.y)
  for hill in hills {
    spread = grid.distance(at, point(hill.x, hill.y)) / hill.radius
    height += hill.height * (-spread * spread).exp()
  }

  height
}

// The height of each cell's center.
pub fn survey_heights() -> List<F64> {
  List.filled_by(grid.cell_count, cell => height_at(grid.center_of(cell)))
}
