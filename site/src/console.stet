// What the page knows, and the clock that moves it on.
import router
import widgets/dialog
import widgets/toasts
import ./current_plan
import ./help
import ./model/coverage
import ./model/forecast { Forecast }
import ./model/job { DirectOrder, Job }
import ./model/progress
import ./model/radio
import ./model/towers { Tower }
import ./model/valley { Valley }

// `rate` is how many of the valley's seconds pass in one of ours.
pub table Speed | label: Str | rate: F64 {
  paused        | "Pause"    | 0.0
  normal        | "Play"     | 15.0
  fast          | "Fast"     | 60.0
}

// The work order shows until the job starts, and the job is then open until it's closed.
pub type Stage = work_order | open | closed

pub var valley = Valley()
pub var job = new_job(:millbrook)
var is_closed = false

// Whatever is pressed, a job that's closed has no work left to do.
tested claim if @is_closed { progress.unfinished_work(@job.equipment()) is none }

// The copy that `start` takes, from which the replays and a new try begin.
pub var job_at_start = @job

pub var speed = Speed.normal

// The part of a second that has passed since the last tick, by which the phones move smoothly.
var spare_time = 0.0

pub live stage: Stage = if @is_closed {
  :closed
} else if @job.started_at is none {
  :work_order
} else {
  :open
}

pub live clock = F64(@job.traffic.now) + @spare_time
pub live equipment = @job.equipment()
pub live advice = @job.advice()
pub live tally = @job.tally()
pub live loads = @job.traffic.network.exchange.loads
pub live settings = radio.settings_of(@equipment.antennas)
pub live survey = coverage.survey(@valley.radio, @settings)

// An address such as /?seed=7 gives the same callers and the same failure every time.
fn new_job(tower: Tower) -> Job {
  Job(@valley, tower, router.query("seed")?.to_int() else Random.below(1_000_000))
}

pub fn set_speed(chosen: Speed) { @speed = chosen }

pub fn start() {
  if @stage != :work_order { return }
  @job.start()
  @job_at_start = @job
}

// Returns whether the job is now closed, and otherwise says what's left to do.
pub fn close() -> Bool {
  match progress.unfinished_work(@equipment) {
    some(reason) => toasts.show(reason, kind: :warning)
    none => @is_closed = true
  }

  @is_closed
}

pub fn try_again() { (@job, @is_closed, @speed) = (@job_at_start, false, :normal) }

// Goes back to the work order, on a new day.
pub fn take_job(tower: Tower) {
  (@job, @is_closed, @speed) = (new_job(tower), false, :normal)
}

pub fn next_job() {
  take_job(Tower.all[(Int(@equipment.tower) + 1) % Tower.all.size])
}

pub action start_over() {
  skip if running

  if await dialog.confirm(
    "Give up this job?",
    accept: "Give it up",
    decline: "Keep going",
    is_destructive: true,
  ) {
    current_plan.cancel()
    take_job(@equipment.tower)
  }
}

pub fn give(order: DirectOrder) {
  @job.obey(@valley, order) catch refusal { toasts.show(refusal.reason, kind: :warning) }
}

pub fn apply_plan(forecast: Forecast) { @job.apply_plan(@valley, forecast) }

pub fn undo_at_once() -> Bool { @job.undo_at_once(@valley) }

pub fn apply_undo(forecast: Forecast) {
  proved require @job.undo_rows() == forecast.rows

  @job.apply_undo(@valley, forecast)
}

pub fn answer_plan_advice() { @job.answer_plan_advice() }

// The fast speed is for waiting, so it ends when there's something new to do.
fn tick() {
  before = @job.things_to_do()
  @job.tick(@valley)
  if @speed == :fast and @job.things_to_do().any(advice => not before.has(advice)) {
    (@speed, @spare_time) = (:normal, 0.0)
  }
}

// No calls are lost while the technician is reading something that the console has put up.
live is_held = current_plan.is_open or help.is_open or start_over.running or @is_closed

task run_clock {
  run while @speed != :paused and not @is_held

  var last_frame = await Window.next_frame()
  loop {
    now = await Window.next_frame()

    // A hidden tab gets no frames, so a long gap counts as a short one.
    @spare_time += min(now - last_frame, 250.0) / 1000.0 * @speed.rate
    last_frame = now
    while @spare_time >= 1.0 {
      @spare_time -= 1.0
      tick()
    }
  }
}
