import ../crew
import ../job_driver { apply_rows, run_job, started_job }
import ../replay { follow_advice }

test "the advice leads through the whole job, in order" {
  valley = Valley()
  var job = started_job(valley), given: List<Advice> = [job.advice()]
  while job.advice() != :close {
    follow_advice(edit job, valley, :by_the_book)
    if given.last() != job.advice() { given.push(job.advice()) }
  }

  expect given == [
    :plan, :watch_tilts, :fade_out, :watch_fade, :send_crew, :watch_crew, :restart, :replan,
    :watch_crew, :renew_plan, :watch_crew, :fade_in, :watch_return, :restore_tilts, :watch_settling,
    :close,
  ]
}

test "the advice for a whole job is in just these words" {
  valley = Valley()
  var job = started_job(valley), said: List<Text> = [job.advice_in_words()]
  while job.advice() != :close {
    follow_advice(edit job, valley, :by_the_book)
    if said.last() != job.advice_in_words() { said.push(job.advice_in_words()) }
  }

  locked_out = "The tower is locked out while the crew is aloft. Keep an eye on the map."
  expect said == [
    "Neighbors can tilt upward to reach this tower's callers. Ask what that would gain and lose.",
    "The motors are turning. Watch the map until they stop.",
    "Fade the tower, so that its calls have time to move. A cut drops them all.",
    "As the signal sinks, each phone moves to a neighbor.",
    "The antennas are silent, so it's safe to climb.",
    locked_out,
    "A neighbor has failed. Restart it now, since that takes eight minutes.",
    "Ask for tilts that make up for the antennas that are down.",
    locked_out,
    "The failed antenna is coming back, and tilts that covered for it will jam its callers. "
      + "Ask for a new plan.",
    locked_out,
    "The crew is down. Bring the tower back before the neighbors tilt away.",
    "Calls are coming back to the tower.",
    "The tilts now only cause interference, so put them back.",
    "The last antennas are on their way back to normal.",
    "Everything is as it was. Close the job to see how you did.",
  ]
}

test "a new plan is asked for once, at −30 dB, unless the repair is done by then" {
  valley = Valley()
  var job = started_job(valley, seed: 2)
  while job.advice() != :restart { follow_advice(edit job, valley, :by_the_book) }

  // The restart and the fade take about 567 seconds, so the later two fall on either side of the
  // repair's end.
  (restart_at, is_in_time) = each((0, true), (425, true), (440, false))
  while job.equipment().crew.seconds_worked < restart_at { job.tick(valley) }

  var asked_at = List<Int>()
  while job.advice() != :close {
    if job.advice() == :renew_plan { asked_at.push(job.equipment().antennas[14].power) }
    if job.equipment().crew.has_finished() { expect job.is_plan_advice_answered }
    follow_advice(edit job, valley, :by_the_book)
  }

  expect asked_at.map(power => (power - 30) * 2) == (if is_in_time { [-30][..] } else { [] })
}

type Meddling = order(Order) | wait(u8)

fn meddle(edit job: Job, valley: Valley, step: Meddling) {
  match step {
    :order(:tilt(antenna, tilt)) => apply_rows(edit job, valley, [Row { antenna, tilt }])
    :order(order) => job.obey(valley, order) catch _ {}
    :wait(seconds) => run_job(edit job, valley, seconds)
  }
}

test "whatever has been done, the advice still gets the job closed" (steps: [Meddling; 8]) {
  set_time_limit(120s)
  valley = Valley()
  var job = started_job(valley)
  for step in steps { meddle(edit job, valley, step) }
  expect replay.run(valley, job, :plain_cut).seconds >= crew.repair_seconds
}

// Whether a piece of advice is true of the equipment, going by its words alone. Words that aren't
// here count as false, so new advice has to say when it's true.
fn is_true(words: Str, network: Equipment) -> Bool {
  antennas = network.antennas
  own = network.tower.antennas().map(id => antennas[id])
  is_tower_back = own.all(it => it.is_switched_on and it.power == 30)

  // Full power is 30 steps of 2 dB, so 15 is −30 dB.
  are_all_back = antennas.all(it => it.power >= 15)
  is_aloft = network.crew.is_sent_up or network.crew.height > 0
  is_repaired = network.crew.seconds_worked == 1000 and not is_aloft
  usual = Equipment(network.tower).antennas
  is_tilted = antennas.map(it => it.wanted_tilt) != usual.map(it => it.tilt)
  meanings = [
    ("Neighbors can tilt upward", is_tower_back),
    ("A neighbor has failed", antennas.any(it => it.health == :failed)),
    ("antennas that are down", antennas.any(it => it.power < 30 or not it.is_switched_on)),
    ("The failed antenna is coming back", antennas.all(it => it.health == :working)),
    ("The motors are turning", antennas.any(it => it.tilt != it.wanted_tilt)),
    ("Fade the tower", own.all(it => it.is_switched_on)),
    ("As the signal sinks", own.all(it => it.power > 0 and not it.is_switched_on)),
    ("it's safe to climb", own.all(it => it.power == 0 and not it.is_switched_on)),
    ("the crew is aloft", is_aloft),
    ("The crew is down", is_repaired),
    ("Calls are coming back", own.all(it => it.power < 30 and it.is_switched_on)),
    ("only cause interference", is_tilted and is_tower_back and are_all_back),
    ("a neighbor isn't yet", is_tilted and is_tower_back and not are_all_back),
    ("on their way back", not is_tilted and antennas.all(it => it.health != :failed)),
    ("Everything is as it was", is_repaired and antennas == usual),
  ]

  said = meanings.filter(((phrase, _)) => words.contains(phrase))
  not said.is_empty() and said.all(((_, is_so)) => is_so)
}

type Delay = Int where 0 <= it <= 1000

test "whatever has been done, and however late, the advice is true in every second" (
  tower: Tower,
  steps: [Meddling; 4],
  restart_delay: Delay,
  restore_delay: Delay,
) {
  set_time_limit(120s)
  valley = Valley()
  var job = started_job(valley, tower: tower)
  var to_restart = restart_delay
  var to_restore = restore_delay
  for step in steps {
    meddle(edit job, valley, step)
    expect is_true(job.advice_in_words(), job.equipment())
  }

  while job.advice() != :close {
    if job.advice() == :restart and to_restart > 0 {
      to_restart -= 1
      job.tick(valley)
    } else if job.advice() == :restore_tilts and to_restore > 0 {
      to_restore -= 1
      job.tick(valley)
    } else {
      follow_advice(edit job, valley, :by_the_book)
    }

    expect is_true(job.advice_in_words(), job.equipment())
  }
}
