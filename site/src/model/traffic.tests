import ./plain_calls { Event, PlainCalls }

fn Traffic.run(edit self, valley: Valley, seconds: Int) {
  for _ in 0..seconds { @tick(valley) }
}

fn Traffic.calls_on_tower(self) -> Int {
  @network.equipment.tower.antennas().sum(id => @network.exchange.loads[id])
}

test "on an ordinary day, calls pass between antennas and hardly any are lost" {
  valley = Valley()
  var traffic = Traffic(valley, :millbrook, each(1, 2, 3))
  traffic.run(valley, 600)
  tally = traffic.network.exchange.tally
  expect tally.dialed > 800 and tally.handovers > 100
  expect tally.lost() * 100 < tally.dialed
}

test "a cut drops every call on the tower, and a fade moves most of them" {
  valley = Valley()
  var start = Traffic(valley, :millbrook, 1)
  for id in [4, 7, 14, 15] { start.obey(valley, :tilt(id, 4)) }
  start.run(valley, 60)
  start.restart_tally()

  var cut = copy start, faded = copy start
  cut.obey(valley, :cut_power)
  expect cut.network.exchange.tally.dropped == start.calls_on_tower() > 30
  faded.obey(valley, :fade_out)
  faded.run(valley, 180)
  expect faded.calls_on_tower() == 0
  expect faded.network.exchange.tally.dropped * 5 < start.calls_on_tower()
}

test "the same people dial at the same times, whatever is done to the network" {
  valley = Valley()
  var untouched = Traffic(valley, :millbrook, 1), cut = Traffic(valley, :millbrook, 1)
  cut.obey(valley, :cut_power)
  untouched.run(valley, 600)
  cut.run(valley, 600)
  expect cut.network.exchange.tally.dialed == untouched.network.exchange.tally.dialed
  expect cut.network.exchange.tally.blocked > 50
}

test "each call that's lost is marked once, and the mark fades" {
  valley = Valley()
  var traffic = Traffic(valley, :millbrook, 1)
  traffic.incidents.clear()
  traffic.restart_tally()
  start = traffic.now
  traffic.obey(valley, :cut_power)
  traffic.run(valley, 30)
  fresh = traffic.incidents
  expect fresh.count(it => it.outcome == :dropped) == traffic.network.exchange.tally.dropped
  expect fresh.count(it => it.outcome == :blocked) == traffic.network.exchange.tally.blocked
  traffic.run(valley, 15)
  expect traffic.incidents.all(it => it.second > start)
}

test "through a fade and a failure, there's a mark for each call that's moved or lost" {
  valley = Valley()
  var traffic = Traffic(valley, :millbrook, 1)
  traffic.obey(valley, :fade_out)
  for second in 0..200 {
    traffic.incidents.clear()
    traffic.restart_tally()
    if second == 190 { expect traffic.break_down(valley, 14) > 0 }
    traffic.tick(valley)
    (marks, tally) = (traffic.incidents.map(it => it.outcome), traffic.network.exchange.tally)
    expect marks.count(it => it == :moved) == tally.handovers
    expect marks.count(it => it == :dropped) == tally.dropped
    expect marks.count(it => it == :blocked) == tally.blocked
  }
}

test "a call that's still on the tower at a fade's last step is dropped and marked" {
  valley = Valley()
  var traffic = Traffic(valley, :millbrook, 1)
  traffic.obey(valley, :fade_out)
  traffic.run(valley, 178)

  // No phone would choose so faint an antenna, so an idle one is put there by hand.
  idle = traffic.phones.find_where(phone => phone.dials_at > 180) else panic("someone is idle")
  traffic.network.dial(idle, 0)
  expect traffic.calls_on_tower() == 1
  traffic.tick(valley)
  expect traffic.calls_on_tower() == 0
  at = valley.position_of(idle, 180.0)
  expect traffic.incidents.has(Incident { outcome: :dropped, at, second: 180 })
}

test "a seed decides who calls when" {
  valley = Valley()
  expect Traffic(valley, :millbrook, 7).plans() == Traffic(valley, :quarry, 7).plans()
  expect Traffic(valley, :millbrook, 7).plans() != Traffic(valley, :millbrook, 8).plans()
}

type Step = order(Order) | break_down(AntennaId) | wait(u8)

fn Traffic.plans(self) -> List<(Int, Int)> {
  @phones.map(phone => (phone.dials_at, phone.hangs_up_at))
}

fn expect_same_calls(traffic: Traffic, plain: PlainCalls) {
  exchange = traffic.network.exchange
  expect exchange.tally == plain.tally()
  for id in 0..traffic.phones.size { expect exchange.carriers.get(id) == plain.carrier_of(id) }
}

// Takes the steps with the real traffic and the plain account, and compares them every second.
fn run_beside_plain(tower: Tower, seed: Int, steps: [Step]) -> PlainCalls {
  valley = Valley()
  var traffic = Traffic(valley, tower, seed), plain = PlainCalls()
  plain.pass_second(valley, traffic.network.equipment.antennas, traffic.plans(), 1)
  for step in steps {
    match step {
      :order(order) => traffic.obey(valley, order) catch _ {}
      :break_down(id) => _ = traffic.break_down(valley, id)
      :wait(seconds) => for _ in 0..seconds {
        plans = traffic.plans()
        traffic.tick(valley)
        plain.pass_second(valley, traffic.network.equipment.antennas, plans, traffic.now)
        expect_same_calls(traffic, plain)
      }
    }

    plain.drop_silenced(traffic.network.equipment.antennas)
    expect_same_calls(traffic, plain)
  }

  plain
}

test "on a day when all that can happen to a call does, the plain account agrees" {
  steps: List<Step> = [
    :order(:fade_out),
    :wait(200),
    :order(:tilt(7, 0)),
    :order(:tilt(4, 0)),
    :order(:tilt(14, 4)),
    :wait(200),
    :break_down(14),
    :wait(200),
    :order(:fade_in),
    :wait(120),
    :order(:cut_power),
    :wait(30),
  ]
  plain = run_beside_plain(:millbrook, 1, steps)
  expect Event.all.filter(event => not plain.events.has(event)) == []
}

test "whatever is done, the plain account agrees" (tower: Tower, seed: Int, steps: [Step; 8]) {
  set_time_limit(120s)
  expect run_beside_plain(tower, seed, steps + [:wait(40)]).tally().dialed > 0
}
