// Where a phone can make a call, and why it can't elsewhere.
import ./grid { Cell, cell_count }
import ./radio { Radio, Setting }
import ./towers { AntennaId, antenna_count }

// A phone needs at least -106 dBm, in milliwatts.
const weakest_usable = 2.5e-11

// All the antennas share one frequency, so a signal also has to stand out from the rest together.
const least_share_of_rest = 0.7

pub type Service = clear | interference | hole

pub fn service_from(signal: F64, total: F64) -> Service {
  if signal < weakest_usable { return :hole }
  if signal < (total - signal) * least_share_of_rest { :interference } else { :clear }
}

// A call that's already up can make do with less than it takes to start one.
pub fn can_hold_call(signal: F64, total: F64) -> Bool {
  signal >= weakest_usable / 2.0 and signal >= (total - signal) * least_share_of_rest / 3.0
}

// What a phone hears in one cell. Where all is silent, `strongest` means nothing.
pub data Reception { strongest: AntennaId = 0, signal: F64 = 0.0, total: F64 = 0.0 }

pub fn Reception.service(self) -> Service { service_from(@signal, @total) }

pub fn reception_at(radio: Radio, settings: [Setting], cell: Cell) -> Reception {
  var heard = Reception {}
  for id in 0..antenna_count {
    signal = radio.signal(id, settings[id], cell)
    heard.total += signal
    if signal > heard.signal { (heard.strongest, heard.signal) = (id, signal) }
  }

  heard
}

pub fn survey(radio: Radio, settings: [Setting]) -> List<Reception> {
  List.filled_by(cell_count, cell => reception_at(radio, settings, cell))
}
