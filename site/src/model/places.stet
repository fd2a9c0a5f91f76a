// Where people live, and the ways that they travel.
import ./grid { Point, point }

// The radius is in meters. `label_y` keeps the name clear of the towers' names.
pub table Village | label: Str    | x: F64  | y: F64 | radius: F64 | phones: Int | label_y: F64 {
  old_town        | "Old Town"    | 6050.0  | 3850.0 | 560.0       | 70          | 4620.0
  mill_fields     | "Mill Fields" | 6950.0  | 3050.0 | 430.0       | 42          | 2520.0
  ashby           | "Ashby"       | 4550.0  | 2550.0 | 360.0       | 32          | 3100.0
  fernley         | "Fernley"     | 9650.0  | 2350.0 | 360.0       | 32          | 2900.0
  stonegate       | "Stonegate"   | 9150.0  | 4950.0 | 400.0       | 36          | 4460.0
  mereside        | "Mereside"    | 2750.0  | 3750.0 | 400.0       | 36          | 4340.0
  larch_end       | "Larch End"   | 5250.0  | 5750.0 | 320.0       | 26          | 6270.0
  east_green      | "East Green"  | 11350.0 | 4750.0 | 360.0       | 28          | 5300.0
}

pub fn Village.center(self) -> Point { point(@x, @y) }

pub data Road {
  // These are evenly spaced, so that a traveler's position is quick to find.
  points: List<Point>,
  phones: Int,
  meters_a_second: F64,
  is_ferry: Bool = false,
}

const point_spacing = 50.0

pub fn roads() -> List<Road> {
  valley = [
    (2, 26), (14, 26), (26, 36), (36, 32), (45, 26), (53, 32), (60, 39), (70, 42), (80, 45),
    (91, 50), (103, 47), (113, 48), (126, 42),
  ]
  north = [
    (33, 66), (47, 66), (53, 57), (58, 48), (60, 39), (61, 32), (70, 30), (76, 23), (86, 22),
    (96, 24), (106, 27), (115, 34), (113, 48),
  ]
  south = [(53, 57), (62, 55), (71, 52), (80, 51), (91, 50), (96, 58), (98, 66)]
  ridge = [(45, 26), (50, 19), (47, 10), (38, 6)]
  ferry = [(26, 44), (21, 52), (12, 57), (7, 63)]
  [
    Road { points: curve_through(valley), phones: 84, meters_a_second: 16.0 },
    Road { points: curve_through(north), phones: 62, meters_a_second: 13.0 },
    Road { points: curve_through(south), phones: 26, meters_a_second: 11.0 },
    Road { points: curve_through(ridge), phones: 8, meters_a_second: 7.0 },
    Road { points: curve_through(ferry), phones: 6, meters_a_second: 4.0, is_ferry: true },
  ]
}

// Where someone is after this many meters, if they turn back at each end.
pub fn Road.point_after(self, meters: F64) -> Point {
  last = F64(@points.size - 1)
  along = last - ((meters / point_spacing).floor_mod(2.0 * last) - last).abs()
  i = along.to_int_clamped(0, @points.size - 2)
  @points[i] + (@points[i + 1] - @points[i]) * (along - F64(i))
}

// A Catmull-Rom spline through waypoints that are given in hundreds of meters.
fn curve_through(waypoints: [(Int, Int)]) -> List<Point> {
  knots = waypoints.map(((x, y)) => point(F64(x), F64(y)) * 100.0)
  var points: List<Point> = [knots[0]]
  for i in 0..knots.size - 1 {
    (from, to) = (knots[i], knots[i + 1])
    leaving = (to - knots[max(i - 1, 0)]) * 0.5
    arriving = (knots[min(i + 2, knots.size - 1)] - from) * 0.5
    for step in 1..=200 {
      t = F64(step) / 200.0
      at = from
        + (to - from) * (t * t * (3.0 - 2.0 * t))
        + leaving * (t * (1.0 - t) * (1.0 - t))
        - arriving * (t * t * (1.0 - t))
      if grid.distance(points[points.size - 1], at) >= point_spacing { points.push(at) }
    }
  }

  points
}

test "a traveler turns back at the end of the road" {
  road = Road {
    points: [point(0.0, 0.0), point(50.0, 0.0), point(50.0, 50.0)],
    phones: 1,
    meters_a_second: 1.0,
  }

  expect road.point_after(75.0) == point(50.0, 25.0)
  expect road.point_after(100.0) == point(50.0, 50.0)
  expect road.point_after(175.0) == point(25.0, 0.0)
}
