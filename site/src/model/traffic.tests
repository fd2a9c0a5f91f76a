fn Traffic.run(edit self, valley: Valley, seconds: Int) {
  for _ in 0..seconds { @tick(valley) }
}

fn Traffic.calls_on_tower(self) -> Int {
  @network.equipment.tower.antennas().sum(id => @network.exchange.loads[id])
}

test "on an ordinary day, calls pass between antennas and hardly any are lost" {
  valley = Valley()
  var traffic = Traffic(valley, :millbrook, each(1, 2, 3))
  traffic.run(valley, 600)
  tally = traffic.network.exchange.tally
  expect tally.dialed > 800 and tally.handovers > 100
  expect tally.lost() * 100 < tally.dialed
}

test "a cut drops every call on the tower, and a fade moves most of them" {
  valley = Valley()
  var start = Traffic(valley, :millbrook, 1)
  for id in [4, 7, 14, 15] { start.obey(valley, :tilt(id, 4)) }
  start.run(valley, 60)
  start.restart_tally()

  var cut = copy start, faded = copy start
  cut.obey(valley, :cut_power)
  expect cut.network.exchange.tally.dropped == start.calls_on_tower() > 30
  faded.obey(valley, :fade_out)
  faded.run(valley, 180)
  expect faded.calls_on_tower() == 0
  expect faded.network.exchange.tally.dropped * 5 < start.calls_on_tower()
}

test "the same people dial at the same times, whatever is done to the network" {
  valley = Valley()
  var untouched = Traffic(valley, :millbrook, 1), cut = Traffic(valley, :millbrook, 1)
  cut.obey(valley, :cut_power)
  untouched.run(valley, 600)
  cut.run(valley, 600)
  expect cut.network.exchange.tally.dialed == untouched.network.exchange.tally.dialed
  expect cut.network.exchange.tally.blocked > 50
}

test "each call that's lost is marked once, and the mark fades" {
  valley = Valley()
  var traffic = Traffic(valley, :millbrook, 1)
  traffic.incidents.clear()
  traffic.restart_tally()
  start = traffic.now
  traffic.obey(valley, :cut_power)
  traffic.run(valley, 30)
  fresh = traffic.incidents
  expect fresh.count(it => it.outcome == :dropped) == traffic.network.exchange.tally.dropped
  expect fresh.count(it => it.outcome == :blocked) == traffic.network.exchange.tally.blocked
  traffic.run(valley, 15)
  expect traffic.incidents.all(it => it.second > start)
}
