// A slow, plain account of what becomes of each call, for traffic.tests to compare with. It takes
// the signals as given, but shares no rule or figure with the code, and has to stay that way.
import ./antenna { Antenna }
import ./exchange { Tally }
import ./grid
import ./radio { Setting }
import ./towers { AntennaId }
import ./valley { Valley }

pub type Event =
  | connected
  | blocked_in_hole
  | blocked_by_interference
  | blocked_when_full
  | moved
  | kept_off_full_antenna
  | dropped_by_silence
  | dropped_when_weak
  | completed

// The two lists have an entry for each second of the call.
data Call { antenna: AntennaId, was_weak: List<Bool> = [], was_outshone: List<Bool> = [] }

pub type PlainCalls { calls: Map<Int, Call> = Map(), pub readonly events: List<Event> = [] }

pub fn PlainCalls.new() -> PlainCalls { PlainCalls {} }

pub fn PlainCalls.carrier_of(self, phone: Int) -> AntennaId? { @calls.get(phone)?.antenna }

pub fn PlainCalls.tally(self) -> Tally {
  blocked =
    @events.count(it => it is :blocked_in_hole | :blocked_by_interference | :blocked_when_full)
  Tally {
    dialed: blocked + @events.count(it => it == :connected),
    completed: @events.count(it => it == :completed),
    dropped: @events.count(it => it is :dropped_by_silence | :dropped_when_weak),
    blocked,
    handovers: @events.count(it => it == :moved),
  }
}

pub fn PlainCalls.drop_silenced(edit self, antennas: [Antenna]) {
  for phone in @calls.keys() {
    if @carrier_of(phone) is some(id) and antennas[id].power == 0 {
      @end(phone, :dropped_by_silence)
    }
  }
}

// `plans` has the seconds at which each phone means to dial and to hang up.
pub fn PlainCalls.pass_second(
  edit self,
  valley: Valley,
  antennas: [Antenna],
  plans: [(Int, Int)],
  now: Int,
) {
  @drop_silenced(antennas)
  for phone, (dials_at, hangs_up_at) in plans {
    if now != dials_at and not @calls.has(phone) { continue }
    cell = grid.cell_at(valley.position_of(phone, F64(now)))
    signals = List.filled_by(21, id => {
      valley.radio.signal(id, Setting { tilt: antennas[id].tilt, power: antennas[id].power }, cell)
    })

    if now == dials_at {
      @dial(phone, signals)
    } else if now == hangs_up_at {
      @end(phone, :completed)
    } else {
      @talk(phone, signals)
    }
  }
}

fn PlainCalls.dial(edit self, phone: Int, signals: [F64]) {
  best = strongest(signals)
  event: Event = if signals[best] < 2.5e-11 {
    :blocked_in_hole
  } else if signals[best] < 0.7 * (signals.sum() - signals[best]) {
    :blocked_by_interference
  } else if @is_full(best) {
    :blocked_when_full
  } else {
    :connected
  }

  @events.push(event)
  if event == :connected { @calls[phone] = Call { antenna: best } }
}

fn PlainCalls.talk(edit self, phone: Int, signals: [F64]) {
  var call = copy @calls.get(phone) else return
  (own, best) = (signals[call.antenna], strongest(signals))
  call.was_weak.push(own < 1.25e-11 or 3.0 * own < 0.7 * (signals.sum() - own))
  call.was_outshone.push(signals[best] > 1.6 * own)

  wants_to_move = has_lasted(call.was_outshone, 3)
  if wants_to_move and not @is_full(best) {
    @calls[phone] = Call { antenna: best, was_weak: call.was_weak }
    @events.push(:moved)
    return
  }

  if wants_to_move { @events.push(:kept_off_full_antenna) }
  if has_lasted(call.was_weak, 8) { @end(phone, :dropped_when_weak) } else { @calls[phone] = call }
}

fn PlainCalls.end(edit self, phone: Int, event: Event) {
  _ = @calls.swap_remove(phone)
  @events.push(event)
}

fn PlainCalls.is_full(self, id: Int) -> Bool { @calls.count((_, call) => call.antenna == id) >= 36 }

fn has_lasted(seconds: [Bool], count: Int) -> Bool {
  seconds.size >= count and seconds[seconds.size - count..].all(it => it)
}

fn strongest(signals: [F64]) -> AntennaId {
  signals.find_where(signal => signals.all(other => other <= signal)) else panic("one is strongest")
}
