// The plan that's open, if there is one. The clock is held meanwhile.
import ./console
import ./inspector
import ./model/forecast { Forecast, GroundChange, Outlook, network_in, opening_outlook, tilted }
import ./model/plan { Plan, Row }
import ./model/radio { Setting }
import ./model/suggestion
import ./model/towers { AntennaId, Tilt }
import ./plan_kind { Kind }

var plan: Plan? = none
var opened_as = Kind.suggestion
pub var outlook = Outlook.once_off

// The forecast is never stored, so it can't fall behind an edit.
pub live forecast = @plan.map(it => Forecast(console.valley, console.equipment, it.rows, @outlook))

pub live is_open = @plan is not none

pub live kind =
  @plan.map(it => @opened_as.with_rows(it.rows, console.job.undo_rows())) else @opened_as

pub live change_count = @plan?.change_count(console.equipment) else 0
pub live shown_change = change_to_show()

// While a plan is open, the map shows what would come of it.
pub live shown_settings = forecast_settings() else console.settings

fn change_to_show() -> GroundChange? { (try @forecast).totals[@outlook] }

fn forecast_settings() -> List<Setting>? {
  tilted(network_in(console.equipment, @outlook), (try @plan).rows)
}

pub fn row_for(id: AntennaId) -> Row? { (try @plan).row_for(id) }

pub fn is_crowded(id: AntennaId) -> Bool { @forecast is some(shown) and shown.after.is_crowded(id) }

// Opening, editing or cancelling a plan changes nothing in the job, as each of these claims.
pub fn suggest() {
  claim identical(console.job, old console.job)

  suggested = suggestion.suggest(console.valley, console.equipment).rows
  if suggested.first() is some(row) { inspector.select(row.antenna) }
  begin(suggested, if suggested.is_empty() { :empty_suggestion } else { :suggestion })
}

// Sets and ticks the antenna's row, in a new plan if none is open.
pub fn slide(id: AntennaId, tilt: Tilt) {
  claim identical(console.job, old console.job)

  if not @is_open { begin([], :slider) }
  put(Row { antenna: id, tilt, is_ticked: true })
}

// An undo that needs a forecast opens as a plan, and waits for Apply.
pub fn undo() {
  claim if console.job.undo_rows() is not none { identical(console.job, old console.job) }

  if not console.undo_at_once() { begin(console.job.undo_rows() else return, :undo) }
}

fn begin(rows: [Row], opening_kind: Kind) {
  (@plan, @opened_as, @outlook) = (Plan(rows), opening_kind, opening_outlook(console.equipment))
}

pub fn put(row: Row) {
  claim identical(console.job, old console.job)

  if edit @plan is some(edited) { edited.put(row) }
}

pub fn add(id: AntennaId) {
  claim identical(console.job, old console.job)

  put(Row { antenna: id, tilt: console.equipment.antennas[id].wanted_tilt })
}

pub fn remove(id: AntennaId) {
  claim identical(console.job, old console.job)

  if edit @plan is some(edited) { edited.remove(id) }
}

pub fn look_at(chosen: Outlook) {
  claim identical(console.job, old console.job)

  @outlook = chosen
}

pub fn cancel() {
  claim identical(console.job, old console.job)

  @plan = none
}

// What's applied is the very forecast that's on the screen.
pub fn apply() {
  shown = @forecast else return
  if @kind == :undo { console.apply_undo(shown) } else { console.apply_plan(shown) }
  cancel()
}

// This is behind the button beside Apply.
pub fn take_way_out() {
  // For the slider's plan and for an undo it's Cancel, whatever has been done to the rows.
  claim if old @opened_as is :slider | :undo { identical(console.job, old console.job) }

  if @is_open and @kind.way_out.answers_advice { console.answer_plan_advice() }
  cancel()
}
