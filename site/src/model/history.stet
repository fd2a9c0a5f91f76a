// Readings taken through a job, for the timeline.

const most_readings = 400

pub data Reading {
  second: Int,
  calls_on_tower: Int,
  dropped: Int,
  blocked: Int,
  is_crew_aloft: Bool,
}

// When it fills up, every other reading goes, so a job can be left running for hours.
pub type History { pub readonly readings: List<Reading>, seconds_apart: Int where it >= 1 }

pub fn History.new() -> History { History { readings: [], seconds_apart: 5 } }

pub fn History.record(edit self, reading: Reading) {
  if reading.second % @seconds_apart != 0 { return }
  @readings.push(reading)
  if @readings.size > most_readings {
    @seconds_apart *= 2
    @readings.retain(kept => kept.second % @seconds_apart == 0)
  }
}

test "a long job keeps evenly spaced readings, from its start to its end" {
  var history = History()
  for second in 0..=10_000 {
    history.record(Reading {
      second,
      calls_on_tower: 0,
      dropped: 0,
      blocked: 0,
      is_crew_aloft: false,
    })
  }

  expect history.readings.map(reading => reading.second) == List.filled_by(251, i => i * 40)
}
