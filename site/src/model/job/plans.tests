import ../job_driver { apply_rows, run_job, started_job }

test "an undo with no forecast goes back to usual tilts, and to no others" {
  valley = Valley()
  var job = started_job(valley)
  expect not job.undo_at_once(valley)
  apply_rows(edit job, valley, [Row { antenna: 7, tilt: 1 }])
  one_plan = copy job.equipment()
  apply_rows(edit job, valley, [Row { antenna: 14, tilt: 6 }, Row { antenna: 7, tilt: 1 }])
  expect job.undo_at_once(valley) and job.equipment() == one_plan
  expect not job.undo_at_once(valley) and job.equipment() == one_plan

  apply_rows(edit job, valley, [Row { antenna: 14, tilt: 6 }, Row { antenna: 7, tilt: 5 }])
  two_plans = copy job.equipment()
  expect not job.undo_at_once(valley) and job.equipment() == two_plans
  expect job.undo_rows() == [Row { antenna: 7, tilt: 1 }, Row { antenna: 14, tilt: 11 }]
}

test "restoring the tilts leaves nothing to undo, even if they were all usual" {
  valley = Valley()
  var job = started_job(valley)
  for tilt in [1, 11] { apply_rows(edit job, valley, [Row { antenna: 7, tilt }]) }
  expect job.undo_rows() is not none
  job.obey(valley, :restore_tilts)
  expect job.undo_rows() is none
}

fn headings(job: Job) -> List<Tilt> { job.equipment().antennas.map(antenna => antenna.wanted_tilt) }

test "whatever comes between a plan and its undo, the motors head back and no call is touched" (
  earlier: [Row; 2],
  last: [Row; 3],
  between: [(DirectOrder, u8); 2],
) {
  set_time_limit(120s)
  valley = Valley()
  var job = started_job(valley)
  apply_rows(edit job, valley, earlier)
  before_plan = headings(job)
  apply_rows(edit job, valley, last)
  for (order, seconds) in between {
    job.obey(valley, order) catch _ {}
    run_job(edit job, valley, seconds)
  }

  expect (job.undo_rows() is none) == between.any(((order, _)) => order == :restore_tilts)
  rows = job.undo_rows() else return
  calls = copy job.traffic.network.exchange
  if not job.undo_at_once(valley) {
    job.apply_undo(valley, Forecast(valley, job.equipment(), rows, :once_off))
  }

  expect headings(job) == before_plan and job.traffic.network.exchange == calls
}
