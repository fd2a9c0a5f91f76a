// How many people are in each cell, on average.
import ./grid { Cell, cell_count }
import ./people { Journey }
import ./places { Road }

// Everyone is looked for this many times, and each sighting is that share of a person.
pub const samples = 50

// A number of people, in sightings. Floats would put exactly 1 or 90.5 on either side of the line.
pub type Headcount = Int

pub type Census { pub readonly in_cell: List<Headcount> }
  claim @in_cell.size == cell_count and every count in @in_cell { count >= 0 }

pub fn Census.new(everyone: [Journey], roads: [Road]) -> Census {
  claim result.in_cell.sum() == everyone.size * samples

  var in_cell = List.filled(cell_count, 0)
  for done, journey in everyone {
    invariant in_cell.sum() == done * samples and every count in in_cell { count >= 0 }

    for sample in 0..samples {
      invariant in_cell.sum() == done * samples + sample and every count in in_cell { count >= 0 }

      in_cell[grid.cell_at(journey.position(roads, F64(sample * 37)))] += 1
    }
  }

  Census { in_cell }
}

pub fn Census.in_cells(self, cells: [Cell]) -> Headcount { cells.sum(cell => @in_cell[cell]) }

// The same figures in people, for the search for tilts. Its ties turn on a float's last digit, so
// dividing in place of adding could change what it suggests.
pub fn Census.density(self) -> List<F64> {
  @in_cell.map(count => List.filled(count, 1.0 / F64(samples)).sum())
}

// The nearest whole number of people. A half goes up.
pub fn whole_people(count: Headcount) -> Int {
  // A person is 50 sightings, and half of one is 25. These are written out so as to check
  // `samples`, and not share it.
  claim if count >= 0 { result * 50 - 25 <= count < result * 50 + 25 }

  (count + samples / 2) / samples
}

test "the valley has 488 people" {
  roads = places.roads()
  everyone = Census(people.journeys(roads), roads)
  expect everyone.in_cell.sum() == 488 * samples and everyone.density().sum().is_near(488.0, 1e-9)
}
