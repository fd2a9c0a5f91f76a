// The antennas, the crew, and the lockout that keeps the two apart.
import ./antenna { Antenna, restart_seconds }
import ./crew { Crew }
import ./towers { AntennaId, Tilt, Tower, antenna_count, stands_on, tower_of, usual_tilt_of }

// All that the technician can ask for. The orders about power are for the tower under repair.
pub type Order =
  | tilt(antenna: AntennaId, degrees: Tilt)
  | restore_tilts
  | fade_out
  | cut_power
  | fade_in
  | send_crew
  | recall_crew
  | restart(antenna: AntennaId)

pub table Refusal | reason: Str {
  crew_aloft      | "Locked out: the tower can't transmit while its crew is aloft."
  tower_live      | "The crew won't climb until all three antennas are silent."
  repair_done     | "The repair is done, so there's no need to climb."
  not_failed      | "That antenna doesn't need a restart."
}

pub type Equipment {
  // The tower under repair, which is the only one that has a crew.
  pub readonly tower: Tower,
  pub readonly crew: Crew,
  pub readonly antennas: List<Antenna>,
}
  claim @antennas.size == antenna_count
  // An antenna can't transmit while its crew is aloft.
  claim every id in 0..antenna_count {
    if @crew.is_aloft() and tower_of(id) == @tower { @antennas[id].is_dead() }
  }
  // The same from the climbers' side, without the helpers that the code uses.
  claim every id in 0..antenna_count {
    if (@crew.is_sent_up or @crew.height > 0) and stands_on(id, @tower) {
      @antennas[id].power == 0 and not @antennas[id].is_switched_on
    }
  }
  // An antenna that has failed is silent until its restart is over.
  claim every antenna in @antennas { antenna.health == :working or antenna.power == 0 }

pub fn Equipment.new(tower: Tower) -> Equipment {
  antennas = List.filled_by(antenna_count, id => {
    Antenna { tilt: usual_tilt_of(id), wanted_tilt: usual_tilt_of(id) }
  })

  Equipment { tower, crew: Crew {}, antennas }
}

pub fn Equipment.is_tower_dead(self) -> Bool {
  claim result == every id, antenna in @antennas {
    not stands_on(id, @tower) or (antenna.power == 0 and not antenna.is_switched_on)
  }

  @tower.antennas().all(id => @antennas[id].is_dead())
}

pub fn Equipment.obey(edit self, order: Order) {
  claim if fails { identical(self, old self) }
  claim @tower == old @tower and @crew.height == old @crew.height
  claim @crew.seconds_worked == old @crew.seconds_worked
  claim if succeeds {
    every id in 0..antenna_count {
      @antennas[id] == as_ordered(order, id, stands_on(id, @tower), (old @antennas)[id])
    }
  }

  claim if succeeds {
    @crew.is_sent_up == (order == :send_crew or (old @crew.is_sent_up and order != :recall_crew))
  }

  // The lockout refuses no more than it has to.
  claim if order == :fade_in { fails == old @crew.is_aloft() }
  claim if order == :send_crew {
    succeeds == (old @is_tower_dead() and not old @crew.has_finished())
  }

  claim if order is :restart(id) { succeeds == ((old @antennas)[id].health == :failed) }
  claim if order is not :fade_in | :send_crew | :restart(_) { succeeds }

  match order {
    :tilt(id, degrees) => @antennas[id].wanted_tilt = degrees
    :restore_tilts => @restore_tilts()
    :fade_out => @switch_tower(is_on: false)
    :cut_power => @cut_power()
    :fade_in => {
      if @crew.is_aloft() { fail Refusal.crew_aloft }
      @switch_tower(is_on: true)
    }
    :send_crew => {
      if @crew.has_finished() { fail Refusal.repair_done }
      if not @is_tower_dead() { fail Refusal.tower_live }
      @crew.is_sent_up = true
    }
    :recall_crew => @crew.is_sent_up = false
    :restart(id) => {
      if @antennas[id].health != :failed { fail Refusal.not_failed }
      @antennas[id].health = :restarting(restart_seconds)
    }
  }
}

// What an order that's accepted does to one antenna, which is nothing unless it's meant for it.
pub spec fn as_ordered(order: Order, id: AntennaId, is_on_tower: Bool, was: Antenna) -> Antenna {
  match order {
    :tilt(chosen, degrees) if chosen == id => Antenna { ..was, wanted_tilt: degrees }
    :restore_tilts => Antenna { ..was, wanted_tilt: usual_tilt_of(id) }
    :fade_out if is_on_tower => Antenna { ..was, is_switched_on: false }
    :cut_power if is_on_tower => Antenna { ..was, is_switched_on: false, power: 0 }
    :fade_in if is_on_tower => Antenna { ..was, is_switched_on: true }
    :restart(chosen) if chosen == id => Antenna { ..was, health: :restarting(restart_seconds) }
    else => was
  }
}

fn Equipment.restore_tilts(edit self) {
  for id, edit antenna in @antennas { antenna.wanted_tilt = usual_tilt_of(id) }
}

fn Equipment.switch_tower(edit self, is_on: Bool = false) {
  proved require not (is_on and @crew.is_aloft())

  for id, edit antenna in @antennas {
    if tower_of(id) == @tower { antenna.is_switched_on = is_on }
  }
}

fn Equipment.cut_power(edit self) {
  for id, edit antenna in @antennas {
    if tower_of(id) == @tower { (antenna.is_switched_on, antenna.power) = (false, 0) }
  }
}

// The antenna goes silent at once, and stays so until it's restarted.
pub fn Equipment.break_down(edit self, id: AntennaId) {
  claim @crew == old @crew and @tower == old @tower
  claim every other, was in old @antennas {
    @antennas[other]
      == (if other == id { Antenna { ..was, health: :failed, power: 0 } } else { was })
  }

  @antennas[id].health = :failed
  @antennas[id].power = 0
}

pub fn Equipment.tick(edit self, now: Int) {
  // The lockout can't be lifted early by losing track of where the crew is.
  claim (@crew.height - old @crew.height).abs() <= 1
  claim if not old @crew.is_aloft() { @crew == old @crew }
  claim @tower == old @tower
  claim every id, antenna in old @antennas { @antennas[id] == antenna.ticked(now) }

  @antennas = @antennas.map(antenna => antenna.ticked(now))
  @crew.tick()
}
