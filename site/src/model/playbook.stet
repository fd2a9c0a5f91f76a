// What to do next at each point of a job, and replays of a job that are run by rote.
import ./exchange { Tally }
import ./job { Job }
import ./suggestion
import ./progress
import ./valley { Valley }

pub table Step | title: Str {
  cover        | "Cover the gap"
  fade         | "Take the tower off the air"
  repair       | "Repair it"
  restore      | "Restore everything"
  close        | "Count the cost"
}

pub table Advice | step: Step | words: Str {
  plan           | :cover     | "Neighbors can tilt upward to reach this tower's callers. Ask what that would gain and lose."
  restart        | :cover     | "A neighbor has failed. Restart it now, since that takes eight minutes."
  replan         | :cover     | "Ask for tilts that make up for the antennas that are down."
  renew_plan     | :cover     | "The failed antenna is coming back, and tilts that covered for it will jam its callers. Ask for a new plan."
  watch_tilts    | :cover     | "The motors are turning. Watch the map until they stop."
  fade_out       | :fade      | "Fade the tower, so that its calls have time to move. A cut drops them all."
  watch_fade     | :fade      | "As the signal sinks, each phone moves to a neighbor."
  send_crew      | :repair    | "The antennas are silent, so it's safe to climb."
  watch_crew     | :repair    | "The tower is locked out while the crew is aloft. Keep an eye on the map."
  fade_in        | :restore   | "The crew is down. Bring the tower back before the neighbors tilt away."
  watch_return   | :restore   | "Calls are coming back to the tower."
  restore_tilts  | :restore   | "The tilts now only cause interference, so put them back."
  watch_settling | :restore   | "The last antennas are on their way back to normal."
  close          | :close     | "Everything is as it was. Close the job to see how you did."
}

fn Advice.is_to_wait(self) -> Bool {
  self is :watch_tilts | :watch_fade | :watch_crew | :watch_return | :watch_settling
}

pub fn advise(job: Job) -> Advice { all_advice(job)[0] }

// The advice as the technician reads it. After a late restart there's the same thing to do, but the
// tilts may still be covering for the antenna that failed.
pub fn words_for(job: Job) -> Str {
  advice = advise(job)
  if advice == :restore_tilts and not job.is_victim_back() {
    "The tower is back, but a neighbor isn't yet. Restoring the tilts ends their interference, and any cover that they give it."
  } else {
    advice.words
  }
}

// Everything that could be done now. A step that's been skipped doesn't hide those that follow it.
pub fn things_to_do(job: Job) -> List<Advice> {
  all_advice(job).filter(advice => not advice.is_to_wait())
}

// The most pressing comes first.
fn all_advice(job: Job) -> List<Advice> {
  equipment = job.equipment()
  var advice = List<Advice>()
  if progress.failed_antenna(equipment) is not none { advice.push(:restart) }
  if equipment.crew.has_finished() { return advice + [advise_after_repair(job)] }

  if not job.has_plan { advice.push(advise_on_plan(job)) }
  advice + [advise_on_repair(job)]
}

fn advise_on_plan(job: Job) -> Advice {
  if job.is_victim_back() { return :renew_plan }
  is_untouched = job.failure is none and progress.tower_state(job.equipment()) == :on_air
  if is_untouched { :plan } else { :replan }
}

fn advise_on_repair(job: Job) -> Advice {
  equipment = job.equipment()
  if equipment.crew.is_aloft() { return :watch_crew }
  match progress.tower_state(equipment) {
    :on_air | :fading_in => if progress.is_turning(equipment) { :watch_tilts } else { :fade_out }
    :fading_out => :watch_fade
    :off => :send_crew
  }
}

fn advise_after_repair(job: Job) -> Advice {
  equipment = job.equipment()
  if equipment.crew.is_aloft() { return :watch_crew }
  match progress.tower_state(equipment) {
    :off | :fading_out => :fade_in
    :fading_in => :watch_return
    :on_air if progress.tilted_count(equipment) > 0 => :restore_tilts
    :on_air => if progress.unfinished_work(equipment) is none { :close } else { :watch_settling }
  }
}

pub table Method | label: Str {
  by_the_book    | "Following all the advice"
  plain_cut      | "Just cutting the power"
}

pub data Result { tally: Tally, seconds: Int }

// Runs a job to its close, acting on each piece of advice at once.
pub fn replay(valley: Valley, take job: Job, method: Method) -> Result {
  while advise(job) != :close {
    follow(edit job, valley, method) catch refusal {
      panic("the advice was refused: {refusal.reason}")
    }
  }

  Result { tally: job.tally(), seconds: job.seconds() }
}

pub fn replay_each_way(valley: Valley, job: Job) -> List<Result> {
  Method.all.map(method => replay(valley, copy job, method))
}

fn follow(edit job: Job, valley: Valley, method: Method) {
  is_careful = method == :by_the_book
  match advise(job) {
    :plan | :replan | :renew_plan if is_careful =>
      job.apply_plan(valley, suggestion.suggest(valley, job.equipment()))
    :plan | :replan | :renew_plan => job.go_without_tilts()
    :restart => job.obey(valley, :restart(progress.failed_antenna(job.equipment()) else return))
    :fade_out => job.obey(valley, if is_careful { :fade_out } else { :cut_power })
    :send_crew => job.obey(valley, :send_crew)
    :fade_in => job.obey(valley, :fade_in)
    :restore_tilts => job.obey(valley, :restore_tilts)
    else => job.tick(valley)
  }
}
