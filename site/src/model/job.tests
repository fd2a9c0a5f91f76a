import ./job_driver { apply_rows, run_job, started_job }

test "nothing is counted before the start, and a second start changes nothing" {
  valley = Valley()
  var job = Job(valley, :millbrook, 1)
  run_job(edit job, valley, 100)
  expect job.tally() == Tally {} and job.seconds() == 0
  job.start()
  run_job(edit job, valley, 30)
  tally = job.tally()
  job.start()
  expect job.tally() == tally and job.seconds() == 30 and job.log.size == 1
}

test "the log tells what changed, and not what was asked twice" {
  valley = Valley()
  var job = started_job(valley)
  rows = [Row { antenna: 4, tilt: 3 }, Row { antenna: 14, tilt: 3, is_ticked: false }]
  apply_rows(edit job, valley, rows)
  for _ in 0..2 { job.obey(valley, :fade_out) }
  run_job(edit job, valley, 180)
  for _ in 0..2 { job.obey(valley, :send_crew) }
  expect job.log.map(entry => entry.text) == [
    "The job at Millbrook has started.",
    "Raven Crag SE is tilting to 3°.",
    "Millbrook is fading out.",
    "Millbrook is off the air.",
    "The crew is climbing, and the tower is locked out.",
  ]
}
