// The suggestion that's being looked at, if there is one. The clock is held meanwhile.
import ./console
import ./inspector
import ./model/planner
import ./model/radio { Setting }
import ./model/suggestion { GroundChange, Move, Outlook }
import ./model/towers { AntennaId }

var moves: List<Move>? = none
pub var outlook = Outlook.once_off

// The report is never stored, so it can't fall behind a tilt that's changed by hand.
pub live report =
  @moves.map(moves => suggestion.assess(console.valley, console.equipment, moves, @outlook))

pub live is_open = @moves is not none
pub live shown_change = change_to_show()

// While a suggestion is open, the map shows what would come of it.
pub live shown_settings = forecast() else console.settings

fn change_to_show() -> GroundChange? { (try @report).totals[@outlook] }

fn forecast() -> List<Setting>? {
  suggestion.tilted(suggestion.network_in(console.equipment, @outlook), try @moves)
}

pub fn is_crowded(id: AntennaId) -> Bool { @report is some(shown) and shown.after.is_crowded(id) }

pub fn open() {
  suggested = planner.suggest(console.valley, console.equipment).moves
  if suggested.first() is some(move) { inspector.select(move.antenna) }
  (@moves, @outlook) = (suggested, suggestion.opening_outlook(console.equipment))
}

pub fn choose(index: Int, is_chosen: Bool) {
  if edit @moves is some(list) { list[index].is_chosen = is_chosen }
}

pub fn look_at(chosen: Outlook) { @outlook = chosen }

pub fn accept() { console.adopt(@moves.take() else return) }

pub fn discard() { @moves = none }

pub fn decline() {
  if @moves.take() is not none { console.adopt([]) }
}
