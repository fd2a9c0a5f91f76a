// Which antenna carries each call, and what has become of the calls that have ended.
import ./towers { AntennaId, antenna_count }

pub const channels_per_antenna = 36

pub type PhoneId = Int

pub data Tally {
  dialed: Int = 0,
  completed: Int = 0,
  dropped: Int = 0,
  blocked: Int = 0,
  handovers: Int = 0,
}

pub fn Tally.lost(self) -> Int { @dropped + @blocked }

pub type Exchange {
  // Every call is carried by one antenna at most, since there's nowhere to record a second.
  pub readonly carriers: Map<PhoneId, AntennaId>,
  // How many channels are in use on each antenna.
  pub readonly loads: List<Int>,
  pub readonly tally: Tally,
}
  claim @loads.size == antenna_count
  // An antenna holds a channel for each of its own calls and for no others, even after a handover.
  claim every id in 0..antenna_count {
    @loads[id] == @carriers.values().count(carrier => carrier == id)
  }
  claim @loads.sum() == @carriers.size
  // An antenna has 36 channels. That's written out so as to check `channels_per_antenna`, and not
  // share it.
  claim every load in @loads { load <= 36 }
  // No call goes uncounted, and none is counted twice.
  claim @tally.dialed == @carriers.size + @tally.completed + @tally.dropped + @tally.blocked

pub fn Exchange.new() -> Exchange {
  Exchange { carriers: Map(), loads: List.filled(antenna_count, 0), tally: Tally {} }
}

pub fn Exchange.has_room(self, antenna: AntennaId) -> Bool {
  // The 36 is its channels, written out as in the claim on Exchange.
  claim result == (@loads[antenna] < 36)

  @loads[antenna] < channels_per_antenna
}

// Whether every phone but this one has the carrier that it had, or still has none.
pub spec fn Exchange.keeps_others(self, before: Exchange, phone: PhoneId) -> Bool {
  every other: PhoneId {
    other == phone or @carriers.get(other) == before.carriers.get(other)
  }
}

// The call is blocked if there's no antenna for it, or if that one is full. A phone that's already
// in a call can't start another.
pub fn Exchange.dial(edit self, phone: PhoneId, antenna: AntennaId?) {
  claim if (old @carriers).has(phone) { identical(self, old self) }
  claim @keeps_others(old self, phone)

  spec was = old @tally
  claim if not (old @carriers).has(phone) {
    if antenna is some(id) and old @has_room(id) {
      @carriers.get(phone) == id and @tally == Tally { ..was, dialed: was.dialed + 1 }
    } else {
      not @carriers.has(phone)
        and @tally == Tally { ..was, dialed: was.dialed + 1, blocked: was.blocked + 1 }
    }
  }

  if @carriers.has(phone) { return }
  if antenna is some(id) and @has_room(id) {
    @carriers[phone] = id
    @loads[id] += 1
  } else {
    @tally.blocked += 1
  }

  @tally.dialed += 1
}

// The call stays where it is if the other antenna is full.
pub fn Exchange.hand_over(edit self, phone: PhoneId, to: AntennaId) {
  claim @carriers.size == (old @carriers).size
  claim @keeps_others(old self, phone)
  claim if (old @carriers).get(phone) is some(carrier) and carrier != to and old @has_room(to) {
    @carriers.get(phone) == to
      and @tally == Tally { ..old @tally, handovers: old @tally.handovers + 1 }
  } else {
    identical(self, old self)
  }

  from = copy @carriers.get(phone) else return
  if from == to or not @has_room(to) { return }
  @carriers[phone] = to
  @loads[from] -= 1
  @loads[to] += 1
  @tally.handovers += 1
}

pub type Ending = completed | dropped

pub fn Exchange.end_call(edit self, phone: PhoneId, ending: Ending) {
  claim not @carriers.has(phone) and @keeps_others(old self, phone)

  spec was = old @tally
  claim @tally == match ending {
    _ if not (old @carriers).has(phone) => was
    :completed => Tally { ..was, completed: was.completed + 1 }
    :dropped => Tally { ..was, dropped: was.dropped + 1 }
  }

  carrier = @carriers.swap_remove(phone) else return
  @loads[carrier] -= 1
  match ending {
    :completed => @tally.completed += 1
    :dropped => @tally.dropped += 1
  }
}

// Forgets the calls that have ended, so that a job is judged only by its own.
pub fn Exchange.restart_tally(edit self) {
  claim identical(@carriers, old @carriers)
  claim @tally.completed == @tally.dropped == @tally.blocked == @tally.handovers == 0

  @tally = Tally { dialed: @carriers.size }
}
