import ./job_driver { started_job }
import ./towers { Tower }

test "at every tower, following the advice loses fewer calls than just cutting the power" {
  valley = Valley()
  job = started_job(valley, tower: Tower.all[each(0..7)])
  expect run(valley, job, :by_the_book).tally.lost() < run(valley, job, :plain_cut).tally.lost()
}

// Plays the job through as a replay does. Returns how each line of its log begins, with one entry
// for a run of tilts.
fn log_of(method: Method) -> List<Text> {
  valley = Valley()
  var job = started_job(valley)
  replayed = run(valley, job, method)
  while job.advice() != :close { follow_advice(edit job, valley, method) }
  expect replayed == Result { tally: job.tally(), seconds: job.seconds() }

  var lines = List<Text>()
  for entry in job.log {
    line = if entry.text.contains("is tilting") { "Tilts" } else { entry.text.cut(',').0 }
    if lines.last() != line { lines.push(line) }
  }

  lines
}

test "following all the advice tilts before the fade, after the failure and after the return" {
  expect log_of(:by_the_book) == [
    "The job at Millbrook has started.",
    "Tilts",
    "Millbrook is fading out.",
    "Millbrook is off the air.",
    "The crew is climbing",
    "The crew is at the top",
    "Beacon Hill SW failed",
    "Beacon Hill SW is restarting.",
    "Tilts",
    "Beacon Hill SW is working again",
    "Tilts",
    "The repair is done.",
    "The crew is coming down.",
    "The crew is on the ground",
    "Millbrook is fading in.",
    "Millbrook is at full power.",
    "The antennas are going back to their usual tilts.",
  ]
}

test "just cutting the power neither fades the tower out nor tilts anything" {
  expect log_of(:plain_cut) == [
    "The job at Millbrook has started.",
    "The power was cut",
    "Millbrook is off the air.",
    "The crew is climbing",
    "The crew is at the top",
    "Beacon Hill SW failed",
    "Beacon Hill SW is restarting.",
    "Beacon Hill SW is working again",
    "The repair is done.",
    "The crew is coming down.",
    "The crew is on the ground",
    "Millbrook is fading in.",
    "Millbrook is at full power.",
  ]
}
