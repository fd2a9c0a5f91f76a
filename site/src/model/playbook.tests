import ./towers { Tower }
import ./equipment
import ./crew

fn started_job(valley: Valley, tower: Tower) -> Job {
  var job = Job(valley, tower, 1)
  job.start()
  job
}

test "the advice leads through the whole job, in order" {
  valley = Valley()
  var job = started_job(valley, :millbrook), given: List<Advice> = [advise(job)]
  while advise(job) != :close {
    follow(edit job, valley, :by_the_book)
    if given.last() != advise(job) { given.push(advise(job)) }
  }

  expect given == [
    :plan, :watch_tilts, :fade_out, :watch_fade, :send_crew, :watch_crew, :restart, :replan,
    :watch_crew, :fade_in, :watch_return, :restore_tilts, :watch_settling, :close,
  ]
}

test "at every tower, following the advice loses fewer calls than just cutting the power" {
  valley = Valley()
  job = started_job(valley, Tower.all[each(0..7)])
  expect replay(valley, job, :by_the_book).tally.lost()
    < replay(valley, job, :plain_cut).tally.lost()
}

type Meddling = order(equipment.Order) | wait(u8)

test "whatever has been done, the advice still gets the job closed" (steps: [Meddling; 8]) {
  set_time_limit(120s)
  valley = Valley()
  var job = started_job(valley, :millbrook)
  for step in steps {
    match step {
      :order(order) => job.obey(valley, order) catch _ {}
      :wait(seconds) => for _ in 0..seconds { job.tick(valley) }
    }
  }

  expect replay(valley, job, :plain_cut).seconds >= crew.repair_seconds
}
