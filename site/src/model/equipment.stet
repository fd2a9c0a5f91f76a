// The antennas, the crew, and the lockout that keeps the two apart.
import ./antenna { Antenna, restart_seconds }
import ./crew { Crew }
import ./towers { AntennaId, Tilt, Tower, antenna_count, tower_of, usual_tilt_of }

// All that the technician can ask for. The orders about power are for the tower under repair.
pub type Order =
  | tilt(antenna: AntennaId, degrees: Tilt)
  | restore_tilts
  | fade_out
  | cut_power
  | fade_in
  | send_crew
  | recall_crew
  | restart(antenna: AntennaId)

pub table Refusal | reason: Str {
  crew_aloft      | "Locked out: the tower can't transmit while its crew is aloft."
  tower_live      | "The crew won't climb until all three antennas are silent."
  repair_done     | "The repair is done, so there's no need to climb."
  not_failed      | "That antenna doesn't need a restart."
}

pub type Equipment {
  // The tower under repair, which is the only one that has a crew.
  pub readonly tower: Tower,
  pub readonly crew: Crew,
  pub readonly antennas: List<Antenna>,
}
  claim @antennas.size == antenna_count
  // An antenna can't transmit while its crew is aloft.
  claim every id in 0..antenna_count {
    if @crew.is_aloft() and tower_of(id) == @tower { @antennas[id].is_dead() }
  }
  // The same from the climbers' side, without the helpers that the code uses.
  claim every id in 0..antenna_count {
    if @crew.height > 0 and id / 3 == Int(@tower) { @antennas[id].power == 0 }
  }

pub fn Equipment.new(tower: Tower) -> Equipment {
  antennas = List.filled_by(antenna_count, id => {
    Antenna { tilt: usual_tilt_of(id), wanted_tilt: usual_tilt_of(id) }
  })

  Equipment { tower, crew: Crew {}, antennas }
}

pub fn Equipment.is_tower_dead(self) -> Bool {
  claim result == every id, antenna in @antennas {
    id / 3 != Int(@tower) or (antenna.power == 0 and not antenna.is_switched_on)
  }

  @tower.antennas().all(id => @antennas[id].is_dead())
}

pub fn Equipment.obey(edit self, order: Order) {
  claim if fails { identical(self, old self) }
  claim @tower == old @tower and @crew.height == old @crew.height

  // The lockout refuses no more than it has to.
  claim if order == :fade_in { fails == old @crew.is_aloft() }
  claim if order == :send_crew {
    succeeds == (old @is_tower_dead() and not old @crew.has_finished())
  }

  match order {
    :tilt(id, degrees) => @antennas[id].wanted_tilt = degrees
    :restore_tilts => @restore_tilts()
    :fade_out => @switch_tower(is_on: false)
    :cut_power => @cut_power()
    :fade_in => {
      if @crew.is_aloft() { fail Refusal.crew_aloft }
      @switch_tower(is_on: true)
    }
    :send_crew => {
      if @crew.has_finished() { fail Refusal.repair_done }
      if not @is_tower_dead() { fail Refusal.tower_live }
      @crew.is_sent_up = true
    }
    :recall_crew => @crew.is_sent_up = false
    :restart(id) => {
      if @antennas[id].health != :failed { fail Refusal.not_failed }
      @antennas[id].health = :restarting(restart_seconds)
    }
  }
}

fn Equipment.restore_tilts(edit self) {
  for id, edit antenna in @antennas { antenna.wanted_tilt = usual_tilt_of(id) }
}

fn Equipment.switch_tower(edit self, is_on: Bool = false) {
  proved require not (is_on and @crew.is_aloft())

  for id, edit antenna in @antennas {
    if tower_of(id) == @tower { antenna.is_switched_on = is_on }
  }
}

fn Equipment.cut_power(edit self) {
  for id, edit antenna in @antennas {
    if tower_of(id) == @tower { (antenna.is_switched_on, antenna.power) = (false, 0) }
  }
}

// The antenna goes silent at once, and stays so until it's restarted.
pub fn Equipment.break_down(edit self, id: AntennaId) {
  @antennas[id].health = :failed
  @antennas[id].power = 0
}

pub fn Equipment.tick(edit self, now: Int) {
  // The lockout can't be lifted early by losing track of where the crew is.
  claim (@crew.height - old @crew.height).abs() <= 1

  @antennas = @antennas.map(antenna => antenna.ticked(now))
  @crew.tick()
}
