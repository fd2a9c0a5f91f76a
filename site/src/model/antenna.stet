// One antenna. Its motor and its amplifier both move a step at a time toward what was asked of
// them.
import ./towers { Tilt }

pub const full_power = 30
pub const decibels_per_step = 2
pub const seconds_per_step = 6
pub const restart_seconds = 480

// At 0 the antenna is silent.
pub type Power = Int where 0 <= it <= full_power

pub type Health = working | failed | restarting(seconds_left: Int)

pub data Antenna {
  tilt: Tilt,
  wanted_tilt: Tilt,
  power: Power = full_power,
  is_switched_on: Bool = true,
  health: Health = :working,
}

pub fn Antenna.is_transmitting(self) -> Bool { @power > 0 }

// A silent antenna that's switched on could start at any moment, so it doesn't count as dead.
pub fn Antenna.is_dead(self) -> Bool { @power == 0 and not @is_switched_on }

// Returns the antenna as it is at the second `now`, given that this is how it was a second before.
pub fn Antenna.ticked(self, now: Int) -> Antenna {
  claim if @is_dead() { result.is_dead() }
  claim if @health == :working { (result.power - @power).abs() <= 1 }
  claim result.wanted_tilt == @wanted_tilt and result.is_switched_on == @is_switched_on

  // Time alone never weakens an antenna that's on and working, or strengthens one that's off.
  claim if @is_switched_on and @health == :working { result.power >= @power }
  claim if not @is_switched_on { result.power <= @power }

  // Nothing mends by itself, and a restart isn't cut short.
  claim if @health == :failed { result.health == :failed }
  claim if @health is :restarting(left) and left > 1 { result.health == :restarting(left - 1) }

  // At each step, the motor gets a degree nearer to the tilt that was asked for, until it's there.
  spec degrees_left = (@wanted_tilt - @tilt).abs()
  claim (@wanted_tilt - result.tilt).abs()
    == (if now % seconds_per_step == 0 { max(degrees_left - 1, 0) } else { degrees_left })

  health: Health = match @health {
    :restarting(left) => if left > 1 { :restarting(left - 1) } else { :working }
    else => @health
  }

  if now % seconds_per_step != 0 { return Antenna { ..self, health } }

  wanted_power = if @is_switched_on and health == :working { full_power } else { 0 }
  Antenna {
    ..self,
    health,
    tilt: step_toward(@tilt, @wanted_tilt),
    power: step_toward(@power, wanted_power),
  }
}

fn step_toward(from: Int, to: Int) -> Int {
  if from < to { from + 1 } else if from > to { from - 1 } else { from }
}
