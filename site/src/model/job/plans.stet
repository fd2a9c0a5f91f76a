// Applying a plan, and undoing the last one. `apply_plan` and `apply_undo` are behind Apply, and
// take the forecast that was shown. `undo_at_once` takes none, so it can only restore usual tilts.
part of job

// Applies a plan's ticked rows. It first records where every motor was heading, for an undo.
pub fn Job.apply_plan(edit self, valley: Valley, forecast: Forecast) {
  // The motors are sent to just the tilts that the forecast is for.
  claim are_retilted(old @equipment(), @equipment(), forecast.rows)
  claim @is_plan_advice_answered
  claim changes_only_headings(old self, self)
  claim @tilts_before_plan is some(tilts)
    and every id, was in (old @equipment()).antennas { tilts[id] == was.wanted_tilt }

  @tilts_before_plan = @equipment().antennas.map(antenna => antenna.wanted_tilt)
  @send_motors(valley, forecast.rows)
}

// The rows that would undo the last plan, or none if there's nothing to undo.
pub fn Job.undo_rows(self) -> List<Row>? {
  claim (result is none) == (@tilts_before_plan is none)
  claim if result is some(rows) and @tilts_before_plan is some(tilts) {
    every id, antenna in @equipment().antennas {
      tilt_after(rows, id, antenna.wanted_tilt) == tilts[id]
    }
  }

  claim if result is some(rows) and @tilts_before_plan is some(tilts) {
    every row in rows {
      row.tilt == tilts[row.antenna] and row.tilt != @equipment().antennas[row.antenna].wanted_tilt
    }
  }

  var rows = List<Row>()
  for antenna, tilt in try @tilts_before_plan {
    if @equipment().antennas[antenna].wanted_tilt != tilt { rows.push(Row { antenna, tilt }) }
  }

  rows
}

// Undoes the last plan if every motor would go back to its usual tilt. Returns whether it did.
pub fn Job.undo_at_once(edit self, valley: Valley) -> Bool {
  claim if result { is_undone(old self, self) } else { identical(self, old self) }
  claim result
    == (old @tilts_before_plan is some(tilts) and every id, was in (old @equipment()).antennas {
      tilts[id] == was.wanted_tilt or tilts[id] == usual_tilt_of(id)
    })

  claim only_restores_tilts(old @equipment(), @equipment())

  rows = @undo_rows() else return false
  if rows.any(row => row.tilt != usual_tilt_of(row.antenna)) { return false }
  @send_motors_back(valley, rows)
  true
}

// Undoes the last plan, wherever that sends the motors. The forecast has to be for just those rows.
pub fn Job.apply_undo(edit self, valley: Valley, forecast: Forecast) {
  proved require @undo_rows() == forecast.rows

  claim is_undone(old self, self)
  claim are_retilted(old @equipment(), @equipment(), forecast.rows)

  @send_motors_back(valley, forecast.rows)
}

fn Job.send_motors_back(edit self, valley: Valley, rows: [Row]) {
  @forget_last_plan()
  @write([:undone])
  @send_motors(valley, rows)
}

fn Job.send_motors(edit self, valley: Valley, rows: [Row]) {
  claim @is_plan_advice_answered and are_retilted(old @equipment(), @equipment(), rows)
  claim @equipment().crew == (old @equipment()).crew and @failure == old @failure
  claim @tilts_before_plan == old @tilts_before_plan

  @answer_plan_advice()
  for done, row in rows {
    invariant @is_plan_advice_answered
      and are_retilted(old @equipment(), @equipment(), rows[..done])
    invariant @equipment().crew == (old @equipment()).crew

    if not row.is_ticked { continue }
    @carry_out(valley, :tilt(row.antenna, row.tilt)) catch _ { panic("a tilt is never refused") }
  }
}

// An undo can't be undone, and nor can a plan once "Restore the tilts" has been pressed.
fn Job.forget_last_plan(edit self) { @tilts_before_plan = none }

// No motor is sent anywhere but to its usual tilt. That's all that may happen without a forecast.
spec fn only_restores_tilts(before: Equipment, after: Equipment) -> Bool {
  every id, antenna in after.antennas {
    antenna.wanted_tilt == before.antennas[id].wanted_tilt
      or antenna.wanted_tilt == usual_tilt_of(id)
  }
}

spec fn are_retilted(before: Equipment, after: Equipment, rows: [Row]) -> Bool {
  every id, was in before.antennas {
    after.antennas[id] == Antenna { ..was, wanted_tilt: tilt_after(rows, id, was.wanted_tilt) }
  }
}

// No power, failure or restart has changed, no motor has jumped, and the crew is as it was.
spec fn changes_only_headings(before: Job, after: Job) -> Bool {
  after.equipment().crew == before.equipment().crew
    and after.failure == before.failure
    and every id, was in before.equipment().antennas {
      Antenna { ..after.equipment().antennas[id], wanted_tilt: was.wanted_tilt } == was
    }
}

// Every motor is heading where it was just before the last plan, and there's no more to undo.
spec fn is_undone(before: Job, after: Job) -> Bool {
  before.tilts_before_plan is some(tilts)
    and (every id, antenna in after.equipment().antennas { antenna.wanted_tilt == tilts[id] })
    and changes_only_headings(before, after)
    and after.tilts_before_plan is none
    and after.is_plan_advice_answered
}
