// What the console advises at each point of a job.
part of job

pub table Step | title: Str {
  cover        | "Cover the gap"
  fade         | "Take the tower off the air"
  repair       | "Repair it"
  restore      | "Restore everything"
  close        | "Count the cost"
}

pub table Advice | step: Step | is_to_wait: Bool {
  plan           | :cover     | false
  restart        | :cover     | false
  replan         | :cover     | false
  renew_plan     | :cover     | false
  watch_tilts    | :cover     | true
  fade_out       | :fade      | false
  watch_fade     | :fade      | true
  send_crew      | :repair    | false
  watch_crew     | :repair    | true
  fade_in        | :restore   | false
  watch_return   | :restore   | true
  restore_tilts  | :restore   | false
  watch_settling | :restore   | true
  close          | :close     | false
}

// After a late restart the tilts may still be covering for the antenna that failed. That changes
// the words for restoring them, but it's the same advice, so Fast doesn't stop for it.
table words_for(advice: Advice, victim: VictimState) -> Str {
  :plan           | _     => "Neighbors can tilt upward to reach this tower's callers. Ask what that would gain and lose."
  :restart        | _     => "A neighbor has failed. Restart it now, since that takes eight minutes."
  :replan         | _     => "Ask for tilts that make up for the antennas that are down."
  :renew_plan     | _     => "The failed antenna is coming back, and tilts that covered for it will jam its callers. Ask for a new plan."
  :watch_tilts    | _     => "The motors are turning. Watch the map until they stop."
  :fade_out       | _     => "Fade the tower, so that its calls have time to move. A cut drops them all."
  :watch_fade     | _     => "As the signal sinks, each phone moves to a neighbor."
  :send_crew      | _     => "The antennas are silent, so it's safe to climb."
  :watch_crew     | _     => "The tower is locked out while the crew is aloft. Keep an eye on the map."
  :fade_in        | _     => "The crew is down. Bring the tower back before the neighbors tilt away."
  :watch_return   | _     => "Calls are coming back to the tower."
  :restore_tilts  | :back => "The tilts now only cause interference, so put them back."
  :restore_tilts  | _     => "The tower is back, but a neighbor isn't yet. Restoring the tilts ends their interference, and any cover that they give it."
  :watch_settling | _     => "The last antennas are on their way back to normal."
  :close          | _     => "Everything is as it was. Close the job to see how you did."
}

pub fn Job.advice(self) -> Advice { @all_advice()[0] }

pub fn Job.advice_in_words(self) -> Str { words_for(@advice(), @victim_state()) }

// Everything that could be done now. A step that's been skipped doesn't hide those that follow it.
pub fn Job.things_to_do(self) -> List<Advice> {
  @all_advice().filter(advice => not advice.is_to_wait)
}

// The most pressing comes first.
fn Job.all_advice(self) -> List<Advice> {
  equipment = @equipment()
  var advice = List<Advice>()
  if progress.failed_antenna(equipment) is not none { advice.push(:restart) }
  if equipment.crew.has_finished() { return advice + [advice_after_repair(equipment)] }

  if not @is_plan_advice_answered { advice.push(@plan_advice()) }
  advice + [advice_on_repair(equipment)]
}

// The advice asks for a plan at the start, and keeps asking until it's answered.
fn Job.plan_advice(self) -> Advice {
  match @victim_state() {
    :unharmed if progress.tower_state(@equipment()) == :on_air => :plan
    :unharmed | :down => :replan
    :back => :renew_plan
  }
}

// Applying a plan answers it, and so do an undo, "Go without" and "Carry on".
pub fn Job.answer_plan_advice(edit self) {
  claim identical(self, Job { ..old self, is_plan_advice_answered: true })

  @is_plan_advice_answered = true
}

// It asks again when the neighbor fails, and when that's back, unless the repair is done by then.
fn Job.renew_plan_advice(edit self, victim_before: VictimState) {
  if @victim_state() != victim_before and not @equipment().crew.has_finished() {
    @is_plan_advice_answered = false
  }
}

fn advice_on_repair(equipment: Equipment) -> Advice {
  if equipment.crew.is_aloft() { return :watch_crew }
  match progress.tower_state(equipment) {
    :on_air | :fading_in => if progress.is_turning(equipment) { :watch_tilts } else { :fade_out }
    :fading_out => :watch_fade
    :off => :send_crew
  }
}

fn advice_after_repair(equipment: Equipment) -> Advice {
  if equipment.crew.is_aloft() { return :watch_crew }
  match progress.tower_state(equipment) {
    :off | :fading_out => :fade_in
    :fading_in => :watch_return
    :on_air if progress.tilted_count(equipment) > 0 => :restore_tilts
    :on_air => if progress.unfinished_work(equipment) is none { :close } else { :watch_settling }
  }
}
