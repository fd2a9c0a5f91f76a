import ./grid

test "on any network, each person is under the loudest antenna or has no service" (
  settings: [Setting; 21],
) {
  valley = Valley()
  var served = List.filled(21, 0), unserved = 0
  for phone in 0..488 {
    for moment in 0..50 {
      cell = grid.cell_at(valley.position_of(phone, F64(moment * 37)))
      signals = List.filled_by(21, id => valley.radio.signal(id, settings[id], cell))
      best = signals.max() else panic("there are 21 signals")
      if coverage.service_from(best, signals.sum()) == :clear {
        served[signals.find(best) else panic("it's one of them")] += 1
      } else {
        unserved += 1
      }
    }
  }

  expect Crowds(valley, settings) == Crowds { served, unserved }
}

test "with every antenna silent, all 488 have no service" {
  silence = Crowds(Valley(), List.filled(21, Setting { tilt: 5, power: 0 }))
  expect silence == Crowds { served: List.filled(21, 0), unserved: 488 * 50 }
}

test "an antenna is crowded from 90.5 people" {
  near_the_line = Crowds { served: List.filled_by(21, id => 90 * 50 + 23 + id), unserved: 0 }
  expect not near_the_line.is_crowded(1) and near_the_line.is_crowded(2)
}
