// One job, from its work order to its close. This file has what a job holds, its start and its
// clock, and each of its other concerns has a part in job/.
import random
import ./antenna { Antenna, decibels_per_step, full_power }
import ./crew { Crew }
import ./equipment { Equipment, Order, as_ordered }
import ./exchange { Tally }
import ./forecast { Forecast, tilt_after }
import ./history { History, Reading }
import ./log { Entry, Event }
import ./plan { Row }
import ./progress
import ./suggestion
import ./towers { AntennaId, Tilt, Tower, antenna_count, stands_on, usual_tilt_of }
import ./traffic { Traffic }
import ./valley { Valley }

part job/advice, job/orders, job/plans, job/readings, job/surprise

pub type Job {
  pub readonly traffic: Traffic,
  pub readonly started_at: Int? = none,
  pub readonly failure: Failure? = none,
  pub readonly is_plan_advice_answered: Bool = false,
  pub readonly log: List<Entry> = [],
  pub readonly history: History = History(),
  // Where each motor was heading just before the last plan, for as long as that can be undone.
  tilts_before_plan: List<Tilt>? = none,
  surprise: Surprise,
}
  claim if @tilts_before_plan is some(tilts) { tilts.size == antenna_count }

pub fn Job.new(valley: Valley, tower: Tower, seed: Int) -> Job {
  claim result.tilts_before_plan is none

  Job { traffic: Traffic(valley, tower, seed), surprise: Surprise(valley, tower, seed) }
}

pub fn Job.equipment(self) -> read Equipment { @traffic.network.equipment }

pub fn Job.start(edit self) {
  claim @started_at is not none and @tilts_before_plan == old @tilts_before_plan
  claim if old @started_at is none {
    @tally().lost() == 0 and @seconds() == 0
  } else {
    @tally() == old @tally()
  }

  if @started_at is not none { return }
  @started_at = @traffic.now
  @traffic.restart_tally()
  @history.record(@reading())
  @write([:started(@equipment().tower)])
}

pub fn Job.tick(edit self, valley: Valley) {
  // Neither time nor the failure sends a motor anywhere.
  claim every id, was in (old @equipment()).antennas {
    @equipment().antennas[id].wanted_tilt == was.wanted_tilt
  }

  claim @tilts_before_plan == old @tilts_before_plan

  (before, victim_before) = (copy @equipment(), @victim_state())
  @traffic.tick(valley)
  @write(log.events_between(before, @equipment()))
  if @is_surprise_due() { @spring_surprise(valley) }
  @renew_plan_advice(victim_before)
  if @started_at is not none { @history.record(@reading()) }
}

fn Job.write(edit self, events: [Event]) {
  @log.append(events.map(event => event.entry_at(@seconds())))
}
