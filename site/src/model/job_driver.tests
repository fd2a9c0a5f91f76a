// Helpers that work a job without the page.
import ./forecast { Forecast }
import ./job { Job }
import ./plan { Row }
import ./towers { Tower }
import ./valley { Valley }

pub fn started_job(valley: Valley, tower: Tower = :millbrook, seed: Int = 1) -> Job {
  var job = Job(valley, tower, seed)
  job.start()
  job
}

pub fn run_job(edit job: Job, valley: Valley, seconds: Int) {
  for _ in 0..seconds { job.tick(valley) }
}

pub fn apply_rows(edit job: Job, valley: Valley, rows: [Row]) {
  job.apply_plan(valley, Forecast(valley, job.equipment(), rows, :once_off))
}
