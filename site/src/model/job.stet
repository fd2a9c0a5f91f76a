// One work order, from its start to its close, and the surprise that comes partway through.
import random
import ./antenna { Antenna, decibels_per_step, full_power }
import ./crew { Crew }
import ./equipment { Equipment, Order, as_ordered }
import ./exchange { Tally }
import ./history { History, Reading }
import ./log { Entry, Event }
import ./suggestion
import ./forecast { Forecast, tilt_after }
import ./plan { Row }
import ./towers { AntennaId, Tilt, Tower, antenna_count, usual_tilt_of }
import ./traffic { Traffic }
import ./valley { Valley }

// Once the failed antenna has faded back in to −30 dB, the tilts that covered for it do harm.
const back_power = full_power - 30 / decibels_per_step

pub data Failure { antenna: AntennaId, second: Int, calls_dropped: Int }

// Any order but a tilt, which only a plan can give.
pub type DirectOrder = Order where it is not :tilt(_, _)

pub type Job {
  pub readonly traffic: Traffic,
  pub readonly started_at: Int? = none,
  pub readonly failure: Failure? = none,
  // Whether the technician has answered the advice to plan. The failure asks again, and so does
  // that antenna's return.
  pub readonly has_plan: Bool = false,
  pub readonly log: List<Entry> = [],
  pub readonly history: History = History(),
  // Where each motor was heading just before the last plan, for as long as that can be undone.
  tilts_before_plan: List<Tilt>? = none,
  // Which antenna will fail, and how many seconds into the repair.
  victim: AntennaId,
  fails_after: Int,
}
  claim if @tilts_before_plan is some(tilts) { tilts.size == antenna_count }

// The antenna that fails is one that the console would lean on, so that its loss is felt.
pub fn Job.new(valley: Valley, tower: Tower, seed: Int) -> Job {
  claim result.tilts_before_plan is none

  var rng = random.stream(seed, 1)
  helpers = suggestion.suggest(valley, Equipment(tower)).rows
  victim = rng.choice(helpers) else panic("every tower has a neighbor that can help")
  Job {
    traffic: Traffic(valley, tower, seed),
    victim: victim.antenna,
    fails_after: rng.between(250, 420),
  }
}

pub fn Job.equipment(self) -> read Equipment { @traffic.network.equipment }

// Nothing is counted until the job starts.
pub fn Job.tally(self) -> Tally {
  if @started_at is none { Tally {} } else { @traffic.network.exchange.tally }
}

pub fn Job.seconds(self) -> Int { @traffic.now - (@started_at else @traffic.now) }

pub fn Job.is_victim_back(self) -> Bool {
  @failure is not none and @equipment().antennas[@victim].power >= back_power
}

pub fn Job.calls_on(self, tower: Tower) -> Int {
  tower.antennas().sum(id => @traffic.network.exchange.loads[id])
}

pub fn Job.reading(self) -> Reading {
  Reading {
    second: @seconds(),
    calls_on_tower: @calls_on(@equipment().tower),
    dropped: @tally().dropped,
    blocked: @tally().blocked,
    is_crew_aloft: @equipment().crew.is_aloft(),
  }
}

pub fn Job.start(edit self) {
  claim @started_at is not none and @tilts_before_plan == old @tilts_before_plan
  claim if old @started_at is none {
    @tally().lost() == 0 and @seconds() == 0
  } else {
    @tally() == old @tally()
  }

  if @started_at is not none { return }
  @started_at = @traffic.now
  @traffic.restart_tally()
  @history.record(@reading())
  @write([:started(@equipment().tower)])
}

pub fn Job.obey(edit self, valley: Valley, order: DirectOrder) {
  // Without a plan, no motor is sent anywhere but to its usual tilt.
  claim every id, antenna in @equipment().antennas {
    antenna.wanted_tilt == (old @equipment()).antennas[id].wanted_tilt
      or antenna.wanted_tilt == usual_tilt_of(id)
  }

  claim @tilts_before_plan == (if order == :restore_tilts { none } else { old @tilts_before_plan })

  // An order reaches the equipment as it was given, and nothing on the way refuses or adds to it.
  spec was = old @equipment()
  claim if order == :fade_in { fails == was.crew.is_aloft() }
  claim if order == :send_crew {
    succeeds == (was.is_tower_dead() and not was.crew.has_finished())
  }

  claim if order is :restart(id) { succeeds == (was.antennas[id].health == :failed) }
  claim if order is not :fade_in | :send_crew | :restart(_) { succeeds }
  claim if fails { @equipment() == was }
  claim if succeeds {
    is_sent_up = order == :send_crew or (was.crew.is_sent_up and order != :recall_crew)
    @equipment().crew == Crew { ..was.crew, is_sent_up }
  }

  claim if succeeds {
    every id in 0..antenna_count {
      @equipment().antennas[id] == as_ordered(order, id, id / 3 == Int(was.tower), was.antennas[id])
    }
  }

  @carry_out(valley, order)
  if order == :restore_tilts { @tilts_before_plan = none }
}

fn Job.carry_out(edit self, valley: Valley, order: Order) {
  (before, dropped_before) = (copy @equipment(), @tally().dropped)
  @traffic.obey(valley, order)
  @write(log.events_of(order, before, @equipment(), @tally().dropped - dropped_before))
}

// Applies a plan's ticked rows. It takes their forecast, so that none is applied without one.
pub fn Job.adopt(edit self, valley: Valley, forecast: Forecast) {
  // The motors are sent to just the tilts that the forecast is for.
  claim are_retilted(old @equipment(), @equipment(), forecast.rows)
  claim @has_plan
  claim changes_only_headings(old self, self)
  claim @tilts_before_plan is some(tilts)
    and every id, was in (old @equipment()).antennas { tilts[id] == was.wanted_tilt }

  @tilts_before_plan = @equipment().antennas.map(antenna => antenna.wanted_tilt)
  @send_motors(valley, forecast.rows)
}

fn Job.send_motors(edit self, valley: Valley, rows: [Row]) {
  claim @has_plan and are_retilted(old @equipment(), @equipment(), rows)
  claim @equipment().crew == (old @equipment()).crew and @failure == old @failure
  claim @tilts_before_plan == old @tilts_before_plan

  @has_plan = true
  for done, row in rows {
    invariant @has_plan and are_retilted(old @equipment(), @equipment(), rows[..done])
    invariant @equipment().crew == (old @equipment()).crew

    if not row.is_ticked { continue }
    @carry_out(valley, :tilt(row.antenna, row.tilt)) catch _ { panic("a tilt is never refused") }
  }
}

// The rows that would undo the last plan, or none if there's nothing to undo.
pub fn Job.way_back(self) -> List<Row>? {
  claim (result is none) == (@tilts_before_plan is none)
  claim if result is some(rows) and @tilts_before_plan is some(tilts) {
    every id, antenna in @equipment().antennas {
      tilt_after(rows, id, antenna.wanted_tilt) == tilts[id]
    }
  }

  claim if result is some(rows) and @tilts_before_plan is some(tilts) {
    every row in rows {
      row.tilt == tilts[row.antenna] and row.tilt != @equipment().antennas[row.antenna].wanted_tilt
    }
  }

  var rows = List<Row>()
  for antenna, tilt in try @tilts_before_plan {
    if @equipment().antennas[antenna].wanted_tilt != tilt { rows.push(Row { antenna, tilt }) }
  }

  rows
}

// Undoes the last plan, unless that would send a motor anywhere but to its usual tilt, which takes
// a forecast. Returns whether it did.
pub fn Job.undo(edit self, valley: Valley) -> Bool {
  claim if result { is_undone(old self, self) } else { identical(self, old self) }
  claim result
    == (old @tilts_before_plan is some(tilts) and every id, was in (old @equipment()).antennas {
      tilts[id] == was.wanted_tilt or tilts[id] == usual_tilt_of(id)
    })

  // Without a forecast, no motor is sent anywhere but to its usual tilt.
  claim every id, antenna in @equipment().antennas {
    antenna.wanted_tilt == (old @equipment()).antennas[id].wanted_tilt
      or antenna.wanted_tilt == usual_tilt_of(id)
  }

  rows = @way_back() else return false
  if rows.any(row => row.tilt != usual_tilt_of(row.antenna)) { return false }
  @go_back(valley, rows)
  true
}

// Undoes the last plan, wherever that sends the motors. It takes the forecast on just those rows.
pub fn Job.adopt_undo(edit self, valley: Valley, forecast: Forecast) {
  proved require @way_back() == forecast.rows

  claim is_undone(old self, self)
  claim are_retilted(old @equipment(), @equipment(), forecast.rows)

  @go_back(valley, forecast.rows)
}

fn Job.go_back(edit self, valley: Valley, rows: [Row]) {
  @tilts_before_plan = none
  @write([:undone])
  @send_motors(valley, rows)
}

pub fn Job.go_without_tilts(edit self) {
  claim identical(self, Job { ..old self, has_plan: true })

  @has_plan = true
}

spec fn are_retilted(before: Equipment, after: Equipment, rows: [Row]) -> Bool {
  every id, was in before.antennas {
    after.antennas[id] == Antenna { ..was, wanted_tilt: tilt_after(rows, id, was.wanted_tilt) }
  }
}

// No power, failure or restart has changed, no motor has jumped, and the crew is as it was.
spec fn changes_only_headings(before: Job, after: Job) -> Bool {
  after.equipment().crew == before.equipment().crew
    and after.failure == before.failure
    and every id, was in before.equipment().antennas {
      Antenna { ..after.equipment().antennas[id], wanted_tilt: was.wanted_tilt } == was
    }
}

// Every motor is heading where it was just before the last plan, and there's no more to undo.
spec fn is_undone(before: Job, after: Job) -> Bool {
  before.tilts_before_plan is some(tilts)
    and (every id, antenna in after.equipment().antennas { antenna.wanted_tilt == tilts[id] })
    and changes_only_headings(before, after)
    and after.tilts_before_plan is none
    and after.has_plan
}

pub fn Job.tick(edit self, valley: Valley) {
  // Neither time nor the failure sends a motor anywhere.
  claim every id, was in (old @equipment()).antennas {
    @equipment().antennas[id].wanted_tilt == was.wanted_tilt
  }

  claim @tilts_before_plan == old @tilts_before_plan

  (before, was_victim_back) = (copy @equipment(), @is_victim_back())
  @traffic.tick(valley)
  @write(log.events_between(before, @equipment()))
  if @is_victim_back() and not was_victim_back and not @equipment().crew.has_finished() {
    @has_plan = false
  }

  if @failure is none and @equipment().crew.seconds_worked >= @fails_after {
    @spring_surprise(valley)
  }

  if @started_at is not none { @history.record(@reading()) }
}

fn Job.spring_surprise(edit self, valley: Valley) {
  calls_dropped = @traffic.break_down(valley, @victim)
  @failure = Failure { antenna: @victim, second: @seconds(), calls_dropped }
  @has_plan = false
  @write([:failed(@victim, calls_dropped)])
}

fn Job.write(edit self, events: [Event]) {
  @log.append(events.map(event => event.entry_at(@seconds())))
}
