import ../crew
import ../job_driver { run_job, started_job }

test "one neighbor fails, once, and only while the crew is working" {
  valley = Valley()
  var job = started_job(valley)
  job.obey(valley, :cut_power)
  run_job(edit job, valley, 600)
  expect job.failure is none

  job.obey(valley, :send_crew)
  run_job(edit job, valley, 600)
  failure = job.failure else panic("the failure is due by now")
  expect towers.tower_of(failure.antenna) != :millbrook and failure.calls_dropped > 0
  expect progress.failed_antenna(job.equipment()) == failure.antenna

  job.obey(valley, :restart(failure.antenna))
  run_job(edit job, valley, 700)
  expect job.equipment().antennas.all(antenna => antenna.health == :working)
}

test "the antenna that fails is one that's first suggested, and the seed decides which" {
  (valley, tower) = (Valley(), Tower.all[each(0..7)])
  suggested = suggestion.suggest(valley, Equipment(tower)).rows.map(row => row.antenna)
  jobs = List.filled_by(6, seed => Job(valley, tower, seed))
  expect jobs.all(
    job => suggested.has(job.surprise.victim) and job.surprise.fails_after < crew.repair_seconds
  )
  expect suggested.size == 1 or jobs.any(job => job.surprise.victim != jobs[0].surprise.victim)

  again = Job(valley, tower, 5)
  expect again.surprise == jobs[5].surprise
}

test "a cut and a failure are each blamed for just the calls that were on their antennas" {
  valley = Valley()
  var job = started_job(valley)
  job.obey(valley, :fade_out)
  run_job(edit job, valley, 120)
  on_tower = job.calls_on(:millbrook)
  expect job.tally().dropped > 0 and on_tower > 1
  job.obey(valley, :cut_power)
  expect job.log.any(entry => entry.text == "The power was cut, which dropped {on_tower} calls.")

  on_victim = copy job.traffic.network.exchange.loads[job.surprise.victim]
  job.spring_surprise(valley)
  expect job.failure
    == Failure { antenna: job.surprise.victim, second: 120, calls_dropped: on_victim }
  expect job.reading() == Reading {
    second: 120,
    calls_on_tower: 0,
    dropped: job.tally().dropped,
    blocked: job.tally().blocked,
    is_crew_aloft: false,
  }
}
