// Where the tower and its crew have got to, in the console's words.
import ./antenna { full_power }
import ./crew { climb_seconds }
import ./equipment { Equipment }
import ./towers { AntennaId, antenna_count, usual_tilt_of }

pub table TowerState | label: Str {
  on_air             | "On the air"
  fading_out         | "Fading out"
  off                | "Off the air"
  fading_in          | "Fading in"
}

pub table CrewState | label: Str {
  on_ground         | "On the ground"
  climbing          | "Climbing"
  repairing         | "Repairing"
  descending        | "Coming down"
}

// The tower's three antennas fade together.
pub fn tower_power(equipment: Equipment) -> Int {
  equipment.antennas[equipment.tower.antennas()[0]].power
}

pub fn tower_state(equipment: Equipment) -> TowerState {
  if equipment.antennas[equipment.tower.antennas()[0]].is_switched_on {
    if tower_power(equipment) == full_power { :on_air } else { :fading_in }
  } else {
    if tower_power(equipment) == 0 { :off } else { :fading_out }
  }
}

pub fn crew_state(equipment: Equipment) -> CrewState {
  crew = equipment.crew
  if not crew.is_aloft() { return :on_ground }
  if not crew.is_sent_up { return :descending }
  if crew.height < climb_seconds { :climbing } else { :repairing }
}

pub fn failed_antenna(equipment: Equipment) -> AntennaId? {
  AntennaId.of(try equipment.antennas.find_where(antenna => antenna.health == :failed))
}

// How many antennas have been told to leave their usual tilt.
pub fn tilted_count(equipment: Equipment) -> Int {
  var count = 0
  for id in 0..antenna_count {
    if equipment.antennas[id].wanted_tilt != usual_tilt_of(id) { count += 1 }
  }

  count
}

pub fn is_turning(equipment: Equipment) -> Bool {
  equipment.antennas.any(antenna => antenna.tilt != antenna.wanted_tilt)
}

// Why the job can't be closed yet, or none if it can.
pub fn unfinished_work(equipment: Equipment) -> Str? {
  claim (result is none)
    == (equipment.crew.has_finished()
      and not equipment.crew.is_aloft()
      and every id, antenna in equipment.antennas {
        antenna.power == full_power
          and antenna.is_switched_on
          and antenna.health == :working
          and antenna.tilt == usual_tilt_of(id)
          and antenna.wanted_tilt == usual_tilt_of(id)
      })

  if not equipment.crew.has_finished() { return "The repair isn't done yet." }
  if equipment.crew.is_aloft() { return "The crew is still aloft." }
  for id, antenna in equipment.antennas {
    if antenna.power < full_power or not antenna.is_switched_on or antenna.health != :working {
      return "Not every antenna is back at full power."
    }

    if antenna.tilt != usual_tilt_of(id) or antenna.wanted_tilt != usual_tilt_of(id) {
      return "Not every antenna is back at its usual tilt."
    }
  }

  none
}
