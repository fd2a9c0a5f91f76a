// Where a phone can make a call, and why it can't elsewhere.
import ./grid { Cell, cell_count }
import ./radio { Radio, Setting }
import ./towers { AntennaId, antenna_count }

// A phone needs at least -106 dBm, in milliwatts.
const weakest_usable = 2.5e-11

// All the antennas share one frequency, so a signal also has to stand out from the rest together.
const least_share_of_rest = 0.7

pub type Service = clear | interference | hole

pub fn service_from(signal: F64, total: F64) -> Service {
  // These are the weakest usable signal and its least share of the rest. They're written out so as
  // to check the two constants above, and not share them.
  claim (result == :hole) == (signal < 2.5e-11)
  claim (result == :interference) == (result != :hole and signal < (total - signal) * 0.7)

  if signal < weakest_usable { return :hole }
  if signal < (total - signal) * least_share_of_rest { :interference } else { :clear }
}

// A call that's already up can make do with less than it takes to start one.
pub fn can_hold_call(signal: F64, total: F64) -> Bool {
  // It takes half the signal and a third of the share, which are written out as in `service_from`.
  claim result == (signal >= 1.25e-11 and signal >= (total - signal) * 0.7 / 3.0)

  signal >= weakest_usable / 2.0 and signal >= (total - signal) * least_share_of_rest / 3.0
}

// What a phone hears in one cell. Where all is silent, `strongest` means nothing.
pub data Reception { strongest: AntennaId = 0, signal: F64 = 0.0, total: F64 = 0.0 }

pub fn Reception.service(self) -> Service { service_from(@signal, @total) }

pub fn reception_at(radio: Radio, settings: [Setting], cell: Cell) -> Reception {
  require settings.size == antenna_count

  claim never panics

  // The antenna that's picked is really heard, and no other is heard better.
  claim result.signal == 0.0
    or result.signal == radio.signal(result.strongest, settings[result.strongest], cell)
  claim every id in 0..antenna_count { not (radio.signal(id, settings[id], cell) > result.signal) }

  // No ground is ever thought to be served by a silent antenna.
  claim if result.service() != :hole { settings[result.strongest].power > 0 }

  var heard = Reception {}
  for id in 0..antenna_count {
    signal = radio.signal(id, settings[id], cell)
    heard.total += signal
    if signal > heard.signal { (heard.strongest, heard.signal) = (id, signal) }
  }

  heard
}

pub fn survey(radio: Radio, settings: [Setting]) -> List<Reception> {
  require settings.size == antenna_count

  // The map is drawn from this, so it reckons service in the same way as a forecast or a phone.
  claim result.size == cell_count
  claim every cell in 0..cell_count { identical(result[cell], reception_at(radio, settings, cell)) }

  List.filled_by(cell_count, cell => reception_at(radio, settings, cell))
}
