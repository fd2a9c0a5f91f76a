import ./crew
import ./progress

fn Job.run(edit self, valley: Valley, seconds: Int) {
  for _ in 0..seconds { @tick(valley) }
}

fn started_job(valley: Valley) -> Job {
  var job = Job(valley, :millbrook, 1)
  job.start()
  job
}

test "nothing is counted before the start, and a second start changes nothing" {
  valley = Valley()
  var job = Job(valley, :millbrook, 1)
  job.run(valley, 100)
  expect job.tally() == Tally {} and job.seconds() == 0
  job.start()
  job.run(valley, 30)
  tally = job.tally()
  job.start()
  expect job.tally() == tally and job.seconds() == 30 and job.log.size == 1
}

test "one neighbor fails, once, and only while the crew is working" {
  valley = Valley()
  var job = started_job(valley)
  job.obey(valley, :cut_power)
  job.run(valley, 600)
  expect job.failure is none

  job.obey(valley, :send_crew)
  job.run(valley, 600)
  failure = job.failure else panic("the failure is due by now")
  expect towers.tower_of(failure.antenna) != :millbrook and failure.calls_dropped > 0
  expect progress.failed_antenna(job.equipment()) == failure.antenna

  job.obey(valley, :restart(failure.antenna))
  job.run(valley, 700)
  expect job.equipment().antennas.all(antenna => antenna.health == :working)
}

test "the log tells what changed, and not what was asked twice" {
  valley = Valley()
  var job = started_job(valley)
  rows = [Row { antenna: 4, tilt: 3 }, Row { antenna: 14, tilt: 3, is_ticked: false }]
  job.adopt(valley, Forecast(valley, job.equipment(), rows, :once_off))
  for _ in 0..2 { job.obey(valley, :fade_out) }
  job.run(valley, 180)
  for _ in 0..2 { job.obey(valley, :send_crew) }
  expect job.log.map(entry => entry.text) == [
    "The job at Millbrook has started.",
    "Raven Crag SE is tilting to 3°.",
    "Millbrook is fading out.",
    "Millbrook is off the air.",
    "The crew is climbing, and the tower is locked out.",
  ]
}

test "the antenna that fails is one that's first suggested, and the seed decides which" {
  (valley, tower) = (Valley(), Tower.all[each(0..7)])
  suggested = suggestion.suggest(valley, Equipment(tower)).rows.map(row => row.antenna)
  jobs = List.filled_by(6, seed => Job(valley, tower, seed))
  expect jobs.all(job => suggested.has(job.victim) and job.fails_after < crew.repair_seconds)
  expect suggested.size == 1 or jobs.any(job => job.victim != jobs[0].victim)

  again = Job(valley, tower, 5)
  expect (again.victim, again.fails_after) == (jobs[5].victim, jobs[5].fails_after)
}

test "a cut and a failure are each blamed for just the calls that were on their antennas" {
  valley = Valley()
  var job = started_job(valley)
  job.obey(valley, :fade_out)
  job.run(valley, 120)
  on_tower = job.calls_on(:millbrook)
  expect job.tally().dropped > 0 and on_tower > 1
  job.obey(valley, :cut_power)
  expect job.log.any(entry => entry.text == "The power was cut, which dropped {on_tower} calls.")

  on_victim = copy job.traffic.network.exchange.loads[job.victim]
  job.spring_surprise(valley)
  expect job.failure == Failure { antenna: job.victim, second: 120, calls_dropped: on_victim }
  expect job.reading() == Reading {
    second: 120,
    calls_on_tower: 0,
    dropped: job.tally().dropped,
    blocked: job.tally().blocked,
    is_crew_aloft: false,
  }
}

fn Job.apply(edit self, valley: Valley, rows: [Row]) {
  @adopt(valley, Forecast(valley, @equipment(), rows, :once_off))
}

test "an undo with no forecast goes back to usual tilts, and to no others" {
  valley = Valley()
  var job = started_job(valley)
  expect not job.undo(valley)
  job.apply(valley, [Row { antenna: 7, tilt: 1 }])
  one_plan = copy job.equipment()
  job.apply(valley, [Row { antenna: 14, tilt: 6 }, Row { antenna: 7, tilt: 1 }])
  expect job.undo(valley) and job.equipment() == one_plan
  expect not job.undo(valley) and job.equipment() == one_plan

  job.apply(valley, [Row { antenna: 14, tilt: 6 }, Row { antenna: 7, tilt: 5 }])
  two_plans = copy job.equipment()
  expect not job.undo(valley) and job.equipment() == two_plans
  expect job.way_back() == [Row { antenna: 7, tilt: 1 }, Row { antenna: 14, tilt: 11 }]
}

test "restoring the tilts leaves nothing to undo, even if they were all usual" {
  valley = Valley()
  var job = started_job(valley)
  for tilt in [1, 11] { job.apply(valley, [Row { antenna: 7, tilt }]) }
  expect job.way_back() is not none
  job.obey(valley, :restore_tilts)
  expect job.way_back() is none
}

fn headings(job: Job) -> List<Tilt> { job.equipment().antennas.map(antenna => antenna.wanted_tilt) }

test "whatever comes between a plan and its undo, the motors head back and no call is touched" (
  earlier: [Row; 2],
  last: [Row; 3],
  between: [(DirectOrder, u8); 2],
) {
  set_time_limit(120s)
  valley = Valley()
  var job = started_job(valley)
  job.apply(valley, earlier)
  before_plan = headings(job)
  job.apply(valley, last)
  for (order, seconds) in between {
    job.obey(valley, order) catch _ {}
    job.run(valley, seconds)
  }

  expect (job.way_back() is none) == between.any(((order, _)) => order == :restore_tilts)
  rows = job.way_back() else return
  calls = copy job.traffic.network.exchange
  if not job.undo(valley) {
    job.adopt_undo(valley, Forecast(valley, job.equipment(), rows, :once_off))
  }

  expect headings(job) == before_plan and job.traffic.network.exchange == calls
}
