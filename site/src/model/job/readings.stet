// The figures that the page reads off a job.
part of job

// Nothing is counted until the job starts.
pub fn Job.tally(self) -> Tally {
  if @started_at is none { Tally {} } else { @traffic.network.exchange.tally }
}

pub fn Job.seconds(self) -> Int { @traffic.now - (@started_at else @traffic.now) }

pub fn Job.calls_on(self, tower: Tower) -> Int {
  tower.antennas().sum(id => @traffic.network.exchange.loads[id])
}

pub fn Job.reading(self) -> Reading {
  Reading {
    second: @seconds(),
    calls_on_tower: @calls_on(@equipment().tower),
    dropped: @tally().dropped,
    blocked: @tally().blocked,
    is_crew_aloft: @equipment().crew.is_aloft(),
  }
}
