// The plan that's open, if there is one. The clock is held meanwhile.
import ./console
import ./inspector
import ./model/forecast { Forecast, GroundChange, Outlook, network_in, opening_outlook, tilted }
import ./model/plan { Plan, Row }
import ./model/radio { Setting }
import ./model/suggestion
import ./model/towers { AntennaId, Tilt }

// How the plan came to be open.
pub type Origin = suggested | nothing_to_suggest | slider | undo

var plan: Plan? = none
pub var origin = Origin.suggested
pub var outlook = Outlook.once_off

// The forecast is never stored, so it can't fall behind an edit.
pub live forecast = @plan.map(it => Forecast(console.valley, console.equipment, it.rows, @outlook))

pub live is_open = @plan is not none

// An undo whose rows have been changed is a plan like any other.
pub live is_undo = @origin == :undo and @plan?.rows == console.job.undo_rows()
pub live change_count = @plan?.change_count(console.equipment) else 0
pub live shown_change = change_to_show()

// While a plan is open, the map shows what would come of it.
pub live shown_settings = forecast_settings() else console.settings

fn change_to_show() -> GroundChange? { (try @forecast).totals[@outlook] }

fn forecast_settings() -> List<Setting>? {
  tilted(network_in(console.equipment, @outlook), (try @plan).rows)
}

pub fn row_for(id: AntennaId) -> Row? { (try @plan).row_for(id) }

pub fn is_crowded(id: AntennaId) -> Bool { @forecast is some(shown) and shown.after.is_crowded(id) }

// Opening, editing or cancelling a plan changes nothing in the job, as each of these claims.
pub fn suggest() {
  claim identical(console.job, old console.job)

  suggested = suggestion.suggest(console.valley, console.equipment).rows
  if suggested.first() is some(row) { inspector.select(row.antenna) }
  begin(suggested, if suggested.is_empty() { :nothing_to_suggest } else { :suggested })
}

// Sets and ticks the antenna's row, in a new plan if none is open.
pub fn slide(id: AntennaId, tilt: Tilt) {
  claim identical(console.job, old console.job)

  if not @is_open { begin([], :slider) }
  put(Row { antenna: id, tilt, is_ticked: true })
}

// An undo that needs a forecast opens as a plan, and waits for Apply.
pub fn undo() {
  claim if console.job.undo_rows() is not none { identical(console.job, old console.job) }

  if not console.undo_at_once() { begin(console.job.undo_rows() else return, :undo) }
}

fn begin(rows: [Row], how: Origin) {
  (@plan, @origin, @outlook) = (Plan(rows), how, opening_outlook(console.equipment))
}

pub fn put(row: Row) {
  claim identical(console.job, old console.job)

  if edit @plan is some(edited) { edited.put(row) }
}

pub fn add(id: AntennaId) {
  claim identical(console.job, old console.job)

  put(Row { antenna: id, tilt: console.equipment.antennas[id].wanted_tilt })
}

pub fn remove(id: AntennaId) {
  claim identical(console.job, old console.job)

  if edit @plan is some(edited) { edited.remove(id) }
}

pub fn look_at(chosen: Outlook) {
  claim identical(console.job, old console.job)

  @outlook = chosen
}

pub fn cancel() {
  claim identical(console.job, old console.job)

  @plan = none
}

// What's applied is the very forecast that's on the screen.
pub fn apply() {
  shown = @forecast else return
  if @is_undo { console.apply_undo(shown) } else { console.apply_plan(shown) }
  cancel()
}

pub fn go_without() {
  if @plan.take() is not none { console.answer_plan_advice() }
}
