// Every antenna at a glance, to find those that are filling up.
import fields
import extra/data_table
import ./console
import ./current_plan
import ./inspector
import ./model/census { Headcount }
import ./model/exchange { channels_per_antenna }
import ./model/towers { AntennaId, antenna_count, name_of, tower_of, usual_tilt_of }
import ./wording { headcount_text, power_text }

data Line {
  id: AntennaId,
  name: Text,
  // The people that it serves, while a plan is open.
  before: Headcount?,
  after: Headcount?,
  calls: Int,
  tilt: Int,
  usual_tilt: Int,
  power: Int,
}

Line is fields.Fields

fn line_for(id: AntennaId) -> Line {
  antenna = console.equipment.antennas[id]
  Line {
    id,
    name: name_of(id),
    before: current_plan.forecast.map(forecast => forecast.before.served[id]),
    after: current_plan.forecast.map(forecast => forecast.after.served[id]),
    calls: console.loads[id],
    tilt: antenna.tilt,
    usual_tilt: usual_tilt_of(id),
    power: antenna.power,
  }
}

pub view AntennaTable() {
  live columns = [
    data_table.column("name", "Antenna"),
    data_table.column("before", "People before", hidden: not current_plan.is_open, numeric: true),
    data_table.column("after", "People after", hidden: not current_plan.is_open, numeric: true),
    data_table.column("calls", "Channels in use"),
    data_table.column("tilt", "Tilt"),
    data_table.column("usual_tilt", "Usual tilt"),
    data_table.column("power", "Power"),
  ]
  live lines = List.filled_by(antenna_count, id => line_for(id))
  live table = data_table.table(@lines, line => line.name, @columns)

  <data_table.Table table={@table} label="Antennas" cards={false} class="antennas">
    view cell(line, field) {
      match field {
        "name" => <button
          class="link tower-{tower_of(line.id).name}"
          on.click={inspector.inspect(line.id)}
        >
          {line.name}
        </button>
        "before" => if line.before is some(count) { "{headcount_text(count)}" }
        "after" => if line.after is some(count) {
          <span class.crowded={current_plan.is_crowded(line.id)}>{headcount_text(count)}</span>
        }
        "calls" => <span class="load tower-{tower_of(line.id).name}">
          <span class="bar">
            <span style.width="{line.calls * 100 / channels_per_antenna}%"></span>
          </span>
          <span>"{line.calls} of {channels_per_antenna}"</span>
        </span>
        "tilt" => <span class.warning={line.tilt != line.usual_tilt}>"{line.tilt}°"</span>
        "usual_tilt" => "{line.usual_tilt}°"
        else => "{power_text(line.power)}"
      }
    }
  </data_table.Table>
}
