// What the page knows, and the clock that moves it on.
import router
import widgets/toasts
import ./coverage
import ./equipment { Order }
import ./job { Job }
import ./offer
import ./playbook
import ./progress
import ./radio
import ./suggestion { Move }
import ./towers { Tower }
import ./valley { Valley }

// `rate` is how many of the valley's seconds pass in one of ours.
pub table Speed | label: Str | rate: F64 {
  paused        | "Pause"    | 0.0
  normal        | "Play"     | 15.0
  fast          | "Fast"     | 60.0
}

pub var valley = Valley()
pub var job = new_job(:millbrook)
pub var is_closed = false

// The job as it was when it started, for replays.
pub var opening: Job? = none

pub var speed = Speed.normal

// The part of a second that has passed since the last tick, by which the phones move smoothly.
var spare_time = 0.0

pub live clock = F64(@job.traffic.now) + @spare_time
pub live equipment = @job.equipment()
pub live advice = playbook.advise(@job)
pub live tally = @job.tally()
pub live loads = @job.traffic.network.exchange.loads
pub live settings = radio.settings_of(@equipment.antennas)
pub live survey = coverage.survey(@valley.radio, @settings)

// An address such as /?seed=7 gives the same callers and the same failure every time.
fn new_job(tower: Tower) -> Job {
  Job(@valley, tower, router.query("seed")?.to_int() else Random.below(1_000_000))
}

pub fn set_speed(chosen: Speed) { @speed = chosen }

pub fn choose_tower(tower: Tower) {
  if tower != @equipment.tower { @job = new_job(tower) }
}

pub fn start() {
  if @opening is not none { return }
  @job.start()
  @opening = @job
}

// Returns whether the job is now closed, and otherwise says what's left to do.
pub fn close() -> Bool {
  match progress.unfinished_work(@equipment) {
    some(reason) => toasts.show(reason, kind: :warning)
    none => @is_closed = true
  }

  @is_closed
}

pub fn try_again() {
  @job = @opening else return
  (@is_closed, @speed) = (false, :normal)
}

pub fn next_job() {
  @job = new_job(Tower.all[(Int(@equipment.tower) + 1) % Tower.all.size])
  (@is_closed, @opening, @speed) = (false, none, :normal)
}

pub fn give(order: Order) {
  @job.obey(@valley, order) catch refusal { toasts.show(refusal.reason, kind: :warning) }
}

pub fn adopt(moves: [Move]) { @job.adopt(@valley, moves) }

// The fast speed is for waiting, so it ends when there's something new to do.
fn tick() {
  before = playbook.advise(@job)
  @job.tick(@valley)
  after = playbook.advise(@job)
  if @speed == :fast and after != before and not after.is_to_wait() {
    (@speed, @spare_time) = (:normal, 0.0)
  }
}

task run_clock {
  run while @speed != :paused and not offer.is_open and not @is_closed

  var last_frame = await Window.next_frame()
  loop {
    now = await Window.next_frame()

    // A hidden tab gets no frames, so a long gap counts as a short one.
    @spare_time += min(now - last_frame, 250.0) / 1000.0 * @speed.rate
    last_frame = now
    while @spare_time >= 1.0 {
      @spare_time -= 1.0
      tick()
    }
  }
}
