// The failure of one neighboring antenna, partway through the repair.
part of job

// Once the failed antenna has faded back in to −30 dB, the tilts that covered for it do harm.
const back_power = full_power - 30 / decibels_per_step

pub data Failure { antenna: AntennaId, second: Int, calls_dropped: Int }

// Which antenna will fail, and how many seconds into the repair.
data Surprise { victim: AntennaId, fails_after: Int }

// The antenna that fails is one that the console would lean on, so that its loss is felt.
fn Surprise.new(valley: Valley, tower: Tower, seed: Int) -> Surprise {
  var rng = random.stream(seed, 1)
  helpers = suggestion.suggest(valley, Equipment(tower)).rows
  victim = rng.choice(helpers) else panic("every tower has a neighbor that can help")
  Surprise { victim: victim.antenna, fails_after: rng.between(250, 420) }
}

fn Job.is_surprise_due(self) -> Bool {
  @failure is none and @equipment().crew.seconds_worked >= @surprise.fails_after
}

fn Job.spring_surprise(edit self, valley: Valley) {
  calls_dropped = @traffic.break_down(valley, @surprise.victim)
  @failure = Failure { antenna: @surprise.victim, second: @seconds(), calls_dropped }
  @write([:failed(@surprise.victim, calls_dropped)])
}

// The victim is down from its failure until it has faded back in to `back_power`.
type VictimState = unharmed | down | back

fn Job.victim_state(self) -> VictimState {
  if @failure is none { return :unharmed }
  if @equipment().antennas[@surprise.victim].power >= back_power { :back } else { :down }
}
