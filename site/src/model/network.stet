// The equipment together with the calls that it carries.
import ./coverage
import ./equipment { Equipment, Order }
import ./exchange { Ending, Exchange, PhoneId, Tally }
import ./grid { Cell }
import ./radio { Radio }
import ./towers { AntennaId, Tower, stands_on }

pub type Network { pub readonly equipment: Equipment, pub readonly exchange: Exchange }
  // No call is ever on a silent antenna.
  claim every _, carrier in @exchange.carriers { @equipment.antennas[carrier].power > 0 }
  // So nothing goes through the tower that the crew is on.
  claim every _, carrier in @exchange.carriers {
    not (@equipment.crew.is_aloft() and stands_on(carrier, @equipment.tower))
  }

// The lockout from end to end: while the crew is aloft, nothing from their tower reaches any cell,
// no ground is served by it, and none of its channels is in use.
pub proof fn crew_is_safe(network: Network, waves: Radio, id: AntennaId, cell: Cell) {
  require network.equipment.crew.is_sent_up or network.equipment.crew.height > 0
  require stands_on(id, network.equipment.tower)

  spec settings = radio.settings_of(network.equipment.antennas)
  spec heard = coverage.reception_at(waves, settings, cell)
  claim waves.signal(id, settings[id], cell) == 0.0
  claim heard.service() == :hole or heard.strongest != id
  claim network.exchange.loads[id] == 0
}

pub fn Network.new(tower: Tower) -> Network {
  Network { equipment: Equipment(tower), exchange: Exchange() }
}

// This and the next two can silence an antenna. Each returns the phones whose calls that dropped.
pub fn Network.obey(edit self, order: Order) -> List<PhoneId> {
  claim if fails { identical(self, old self) }
  claim if succeeds {
    drops_just_the_silenced(old @exchange, @exchange, @equipment)
  }

  @equipment.obey(order)
  drop_stranded_calls(edit @exchange, @equipment)
}

pub fn Network.break_down(edit self, antenna: AntennaId) -> List<PhoneId> {
  claim drops_just_the_silenced(old @exchange, @exchange, @equipment)
  claim every id, was in old @equipment.antennas {
    @equipment.antennas[id].power == (if id == antenna { 0 } else { was.power })
  }

  @equipment.break_down(antenna)
  drop_stranded_calls(edit @exchange, @equipment)
}

pub fn Network.tick(edit self, now: Int) -> List<PhoneId> {
  claim drops_just_the_silenced(old @exchange, @exchange, @equipment)
  claim every id, was in old @equipment.antennas { @equipment.antennas[id] == was.ticked(now) }

  @equipment.tick(now)
  drop_stranded_calls(edit @exchange, @equipment)
}

// Each call on a silent antenna has ended and is counted as dropped, and the rest are as they were.
spec fn drops_just_the_silenced(before: Exchange, after: Exchange, equipment: Equipment) -> Bool {
  (every phone: PhoneId {
    match before.carriers.get(phone) {
      some(carrier) if equipment.antennas[carrier].power > 0 => after.carriers.get(phone) == carrier
      else => not after.carriers.has(phone)
    }
  })
    and after.tally.dropped - before.tally.dropped == before.carriers.size - after.carriers.size
    and after.tally == Tally { ..before.tally, dropped: after.tally.dropped }
}

fn drop_stranded_calls(edit exchange: Exchange, equipment: Equipment) -> List<PhoneId> {
  claim every _, carrier in exchange.carriers { equipment.antennas[carrier].power > 0 }
  claim drops_just_the_silenced(old exchange, exchange, equipment)

  var stranded = List<PhoneId>()
  for phone, carrier in exchange.carriers {
    invariant every other, id in exchange.carriers {
      _rest.has(other) or equipment.antennas[id].power > 0 or stranded.has(other)
    }

    invariant every other in stranded {
      exchange.carriers.get(other) is some(id) and equipment.antennas[id].power == 0
    }

    if not equipment.antennas[carrier].is_transmitting() { stranded.push(phone) }
  }

  for done, phone in stranded {
    invariant every other, carrier in exchange.carriers {
      equipment.antennas[carrier].power > 0 or stranded[done..].has(other)
    }

    invariant every other: PhoneId {
      exchange.carriers.get(other) == (old exchange).carriers.get(other)
        or (stranded.has(other) and not exchange.carriers.has(other))
    }

    invariant exchange.tally == Tally { ..(old exchange).tally, dropped: exchange.tally.dropped }

    exchange.end_call(phone, :dropped)
  }

  stranded
}

pub fn Network.dial(edit self, phone: PhoneId, antenna: AntennaId?) {
  is_on_air = antenna is some(id) and @equipment.antennas[id].is_transmitting()
  @exchange.dial(phone, if is_on_air { antenna } else { none })
}

pub fn Network.hand_over(edit self, phone: PhoneId, to: AntennaId) {
  if @equipment.antennas[to].is_transmitting() { @exchange.hand_over(phone, to) }
}

pub fn Network.end_call(edit self, phone: PhoneId, ending: Ending) {
  @exchange.end_call(phone, ending)
}

pub fn Network.restart_tally(edit self) { @exchange.restart_tally() }
