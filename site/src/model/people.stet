// The people who carry the phones. Where each one is depends on nothing but the time.
import math { tau }
import random { Rng }
import ./grid { Point }
import ./places { Road, Village }

pub type Journey =
  | travel(road: Int, start: F64, meters_a_second: F64)
  | stroll(home: Point, phase: F64, radians_a_second: F64)

const stroll_meters = 110.0

pub fn journeys(roads: [Road]) -> List<Journey> {
  var rng = random.new(1), all = List<Journey>()
  for village in Village.all {
    for _ in 0..village.phones { all.push(stroll_in(village, edit rng)) }
  }

  for i, road in roads {
    for _ in 0..road.phones {
      all.push(:travel(i, rng.float() * 1e6, road.meters_a_second * (0.7 + 0.6 * rng.float())))
    }
  }

  all
}

fn stroll_in(village: Village, edit rng: Rng) -> Journey {
  (angle, meters) = (rng.float() * tau, rng.float().sqrt() * (village.radius - 40.0))
  home = village.center() + grid.point(angle.cos(), angle.sin()) * meters
  :stroll(home, rng.float() * 100.0, 0.008 + 0.012 * rng.float())
}

pub fn Journey.position(self, roads: [Road], seconds: F64) -> Point {
  match self {
    :travel(road, start, speed) => roads[road].point_after(start + speed * seconds)
    :stroll(home, phase, rate) => {
      turn = phase + rate * seconds
      home + grid.point(turn.cos(), (turn * 0.7).sin()) * stroll_meters
    }
  }
}
