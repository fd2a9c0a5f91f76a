// What goes in a job's log, and every sentence that it says.
import ./equipment { Equipment, Order }
import ./progress { CrewState, TowerState, crew_state, tower_state }
import ./towers { AntennaId, Tilt, Tower, name_of }

pub type Event =
  | started(Tower)
  | tilting(AntennaId, Tilt)
  | restoring_tilts
  | undone
  | power_cut(calls_dropped: Int)
  | tower(Tower, TowerState)
  | crew(CrewState)
  | repaired
  | failed(AntennaId, calls_dropped: Int)
  | restarting(AntennaId)
  | working_again(AntennaId)

pub data Entry { second: Int, text: Text, is_alarm: Bool }

pub fn Event.entry_at(self, second: Int) -> Entry {
  Entry { second, text: @sentence(), is_alarm: @is_alarm() }
}

fn Event.sentence(self) -> Text {
  match self {
    :started(tower) => "The job at {tower.label} has started."
    :tilting(id, degrees) => "{name_of(id)} is tilting to {degrees}°."
    :restoring_tilts => "The antennas are going back to their usual tilts."
    :undone => "The last plan was undone."
    :power_cut(calls) => "The power was cut, which dropped {calls.with_noun("call", "calls")}."
    :tower(tower, :on_air) => "{tower.label} is at full power."
    :tower(tower, :fading_out) => "{tower.label} is fading out."
    :tower(tower, :off) => "{tower.label} is off the air."
    :tower(tower, :fading_in) => "{tower.label} is fading in."
    :crew(:on_ground) => "The crew is on the ground, and the lockout is lifted."
    :crew(:climbing) => "The crew is climbing, and the tower is locked out."
    :crew(:repairing) => "The crew is at the top, and working."
    :crew(:descending) => "The crew is coming down."
    :repaired => "The repair is done."
    :failed(id, calls) => "{name_of(id)} failed, and dropped {calls.with_noun("call", "calls")}."
    :restarting(id) => "{name_of(id)} is restarting."
    :working_again(id) => "{name_of(id)} is working again, and fading in."
  }
}

fn Event.is_alarm(self) -> Bool {
  self is :failed(_, _) or (self is :power_cut(calls) and calls > 0)
}

// An order that changed nothing isn't logged.
pub fn events_of(
  order: Order,
  before: Equipment,
  after: Equipment,
  calls_dropped: Int,
) -> List<Event> {
  if after == before { return [] }

  own: List<Event> = match order {
    :tilt(id, degrees) => [:tilting(id, degrees)]
    :restore_tilts => [:restoring_tilts]
    :restart(id) => [:restarting(id)]
    :cut_power => [:power_cut(calls_dropped)]
    :fade_out | :fade_in | :send_crew | :recall_crew => []
  }

  own + events_between(before, after)
}

// The changes that are logged whether an order or the passing of time made them.
pub fn events_between(before: Equipment, after: Equipment) -> List<Event> {
  var events = List<Event>()
  if tower_state(after) != tower_state(before) {
    events.push(:tower(after.tower, tower_state(after)))
  }

  if after.crew.has_finished() and not before.crew.has_finished() { events.push(:repaired) }
  if crew_state(after) != crew_state(before) { events.push(:crew(crew_state(after))) }
  for id, antenna in after.antennas {
    if antenna.health == :working and before.antennas[id].health != :working {
      events.push(:working_again(id))
    }
  }

  events
}
