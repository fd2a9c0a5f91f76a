import ./antenna { full_power }

fn Equipment.run(edit self, seconds: Int) {
  for now in 1..=seconds { @tick(now) }
}

fn Equipment.powers(self) -> List<Int> { @tower.antennas().map(id => Int(@antennas[id].power)) }

fn with_crew_sent_up() -> Equipment {
  var equipment = Equipment(:quarry)
  equipment.obey(:cut_power)
  equipment.obey(:send_crew)
  equipment
}

test "a fade takes three minutes, and the crew waits for its last step" {
  var equipment = Equipment(:quarry)
  expect equipment.obey(:send_crew) fails Refusal.tower_live
  equipment.obey(:fade_out)
  equipment.run(179)
  expect equipment.powers() == [1, 1, 1]
  expect equipment.obey(:send_crew) fails Refusal.tower_live
  equipment.tick(180)
  equipment.obey(:send_crew)
  expect equipment.antennas.count(antenna => antenna.power == full_power) == 18
}

test "the crew won't climb a silent tower that has just been switched on" {
  var equipment = Equipment(:quarry)
  equipment.obey(:cut_power)
  equipment.obey(:fade_in)
  expect equipment.powers() == [0, 0, 0]
  expect equipment.obey(:send_crew) fails Refusal.tower_live
}

test "a crew that's called down keeps the tower locked until it reaches the ground" {
  var equipment = with_crew_sent_up()
  equipment.run(130)
  equipment.obey(:recall_crew)
  equipment.run(99)
  expect equipment.obey(:fade_in) fails Refusal.crew_aloft
  equipment.run(1)
  equipment.obey(:fade_in)
  expect equipment.crew.seconds_worked == 30
}

test "the crew comes down by itself when the repair is done" {
  var equipment = with_crew_sent_up()
  equipment.run(1200)
  expect equipment.crew.has_finished() and not equipment.crew.is_aloft()
  expect equipment.obey(:send_crew) fails Refusal.repair_done
}

test "an antenna that restarts on the crew's tower stays silent" {
  var equipment = with_crew_sent_up()
  equipment.break_down(12)
  equipment.obey(:restart(12))
  equipment.run(600)
  expect equipment.antennas[12].health == :working and equipment.powers() == [0, 0, 0]
}

test "a failed antenna comes back only after one restart" {
  var equipment = Equipment(:quarry)
  equipment.break_down(4)
  equipment.run(1000)
  expect equipment.antennas[4].power == 0
  equipment.obey(:restart(4))
  expect equipment.obey(:restart(4)) fails Refusal.not_failed
  equipment.run(660)
  expect equipment.antennas[4].power == full_power
}

test "a motor turns a degree every six seconds, and back again" {
  var equipment = Equipment(:quarry)
  equipment.obey(:tilt(0, 2))
  equipment.run(12)
  expect equipment.antennas[0].tilt == usual_tilt_of(0) - 2
  equipment.obey(:restore_tilts)
  equipment.run(12)
  expect equipment.antennas == Equipment(:quarry).antennas
}

test "a restart takes the eight minutes that the advice says, in silence" {
  var equipment = Equipment(:quarry)
  equipment.break_down(4)
  equipment.obey(:restart(4))
  equipment.run(479)
  expect equipment.antennas[4].health == :restarting(1) and equipment.antennas[4].power == 0
  equipment.tick(480)
  expect equipment.antennas[4].health == :working
}
