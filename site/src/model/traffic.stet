// The phones, which dial, move between antennas and hang up, a second at a time.
import random { Rng }
import ./coverage { Reception }
import ./equipment { Order }
import ./exchange { PhoneId, Tally }
import ./grid { Cell, Point }
import ./network { Network }
import ./radio { Setting }
import ./towers { AntennaId, Tower }
import ./valley { Valley }

// A phone moves once another antenna has been this many times as strong, for this long. That wait
// is why a fade saves calls that a cut would drop.
const handover_ratio = 1.6
const handover_seconds = 3

// A call survives this long on a signal that can't hold it.
const seconds_to_drop = 8

// The page shows what became of a call for this long.
pub const incident_seconds = 45

data Phone { dials_at: Int, hangs_up_at: Int, seconds_outshone: Int = 0, seconds_weak: Int = 0 }

pub type Outcome = dropped | blocked | moved

pub data Incident { outcome: Outcome, at: Point, second: Int }

pub type Traffic {
  pub readonly now: Int,
  pub readonly network: Network,
  pub readonly incidents: List<Incident>,
  phones: List<Phone>,
  // What's drawn from this never depends on the network, so a replay has the very same callers.
  rng: Rng,
}

pub fn Traffic.new(valley: Valley, tower: Tower, seed: Int) -> Traffic {
  var rng = random.new(seed)
  phones = List.filled_by(valley.journeys.size, _ => first_call(edit rng))
  var traffic = Traffic { now: 0, network: Network(tower), incidents: [], phones, rng }
  traffic.tick(valley)
  traffic
}

// The day is already under way, so those who would be partway through a call dial at once.
fn first_call(edit rng: Rng) -> Phone {
  var phone = next_call(edit rng, -2000)
  while phone.hangs_up_at < 2 { phone = next_call(edit rng, phone.hangs_up_at) }
  Phone { ..phone, dials_at: max(phone.dials_at, 1) }
}

fn next_call(edit rng: Rng, after: Int) -> Phone {
  dials_at = after + rng.between(30, 420)
  Phone { dials_at, hangs_up_at: dials_at + rng.between(30, 170) }
}

pub fn Traffic.obey(edit self, valley: Valley, order: Order) {
  @note_drops(valley, @network.obey(order))
}

// Returns how many calls the antenna took with it.
pub fn Traffic.break_down(edit self, valley: Valley, antenna: AntennaId) -> Int {
  dropped = @network.break_down(antenna)
  @note_drops(valley, dropped)
  dropped.size
}

pub fn Traffic.restart_tally(edit self) { @network.restart_tally() }

pub fn Traffic.tick(edit self, valley: Valley) {
  @now += 1
  @incidents.retain(incident => incident.second > @now - incident_seconds)
  @note_drops(valley, @network.tick(@now))

  settings = radio.settings_of(@network.equipment.antennas)
  for id in 0..@phones.size {
    if @now == @phones[id].dials_at {
      @dial(valley, settings, id)
    } else if @now == @phones[id].hangs_up_at {
      @network.end_call(id, :completed)
      @phones[id] = next_call(edit @rng, @now)
    } else if @network.exchange.carriers.get(id) is some(carrier) {
      @keep_call_up(valley, settings, id, carrier)
    }
  }
}

spec fn Traffic.carrier_of(self, id: PhoneId) -> AntennaId? { @network.exchange.carriers.get(id) }

spec fn Traffic.tally(self) -> Tally { @network.exchange.tally }

spec fn cell_of(valley: Valley, id: PhoneId, now: Int) -> Cell {
  grid.cell_at(valley.position_of(id, F64(now)))
}

fn Traffic.dial(edit self, valley: Valley, settings: [Setting], id: PhoneId) {
  proved require settings == radio.settings_of(@network.equipment.antennas)

  // A call starts exactly when the ground has service and the strongest antenna has a free channel.
  // Otherwise it's counted as blocked. An antenna has 36 channels, which is written out so as to
  // check `channels_per_antenna`, and not share it.
  spec best = coverage.reception_at(valley.radio, settings, cell_of(valley, id, old @now))
  spec before = old @network.exchange
  claim if not before.carriers.has(id) {
    if best.service() == :clear and before.loads[best.strongest] < 36 {
      @carrier_of(id) == best.strongest and @tally().blocked == before.tally.blocked
    } else {
      @carrier_of(id) is none and @tally().blocked == before.tally.blocked + 1
    }
  }

  at = valley.position_of(id, F64(@now))
  heard = coverage.reception_at(valley.radio, settings, grid.cell_at(at))
  @network.dial(id, if heard.service() == :clear { heard.strongest } else { none })
  if not @network.exchange.carriers.has(id) { @note(:blocked, at) }
}

fn Traffic.keep_call_up(
  edit self,
  valley: Valley,
  settings: [Setting],
  id: PhoneId,
  carrier: AntennaId,
) {
  proved require settings == radio.settings_of(@network.equipment.antennas)
  proved require @carrier_of(id) == carrier

  spec here = cell_of(valley, id, old @now)
  spec best = coverage.reception_at(valley.radio, settings, here)
  spec is_held =
    coverage.can_hold_call(valley.radio.signal(carrier, settings[carrier], here), best.total)
  spec seconds_weak = if is_held { 0 } else { (old @phones)[id].seconds_weak + 1 }
  claim @phones[id].seconds_weak == seconds_weak

  // Unless it moves to another antenna, a call is dropped exactly at its eighth weak second in a
  // row. The 8 is written out so as to check `seconds_to_drop`, and not share it.
  claim if seconds_weak < 8 { @carrier_of(id) is not none } else { @carrier_of(id) != carrier }
  claim if @carrier_of(id) is some(now_on) { now_on == carrier or now_on == best.strongest }
  claim @tally().dropped == old @tally().dropped + (if @carrier_of(id) is none { 1 } else { 0 })

  at = valley.position_of(id, F64(@now))
  cell = grid.cell_at(at)
  heard = coverage.reception_at(valley.radio, settings, cell)
  @phones[id].listen(valley.radio.signal(carrier, settings[carrier], cell), heard)

  if @phones[id].seconds_outshone >= handover_seconds { @network.hand_over(id, heard.strongest) }
  if @network.exchange.carriers.get(id) != carrier {
    @phones[id].seconds_outshone = 0
    @note(:moved, at)
  } else if @phones[id].seconds_weak >= seconds_to_drop {
    @network.end_call(id, :dropped)
    @note(:dropped, at)
  }
}

fn Phone.listen(edit self, own_signal: F64, heard: Reception) {
  is_outshone = heard.signal > own_signal * handover_ratio
  @seconds_outshone = if is_outshone { @seconds_outshone + 1 } else { 0 }
  @seconds_weak = if coverage.can_hold_call(own_signal, heard.total) {
    0
  } else {
    @seconds_weak + 1
  }
}

fn Traffic.note(edit self, outcome: Outcome, at: Point) {
  @incidents.push(Incident { outcome, at, second: @now })
}

fn Traffic.note_drops(edit self, valley: Valley, dropped: [PhoneId]) {
  for id in dropped { @note(:dropped, valley.position_of(id, F64(@now))) }
}
