// The antenna that's been picked out, and the slider that plans a tilt for it.
import ./console
import ./current_plan
import ./details
import ./model/exchange { channels_per_antenna }
import ./model/towers { AntennaId, Tilt, Tower, name_of, steepest_tilt, usual_tilt_of }
import ./side_view { SideView }
import ./wording { power_text }

// To begin with, it's the one that the console leans on for the first job.
pub var selected: AntennaId = 7

pub fn select(id: AntennaId) { @selected = id }

pub fn inspect(id: AntennaId) {
  select(id)
  details.show(:side_view)
}

pub view Inspector() {
  live antenna = console.equipment.antennas[@selected]
  live planned_tilt: Tilt = current_plan.row_for(@selected)?.tilt else @antenna.wanted_tilt
  live is_job_open = console.stage == :open

  <div class="inspector">
    <div class="controls">
      <select aria-label="Antenna" value={edit @selected}>
        for tower in Tower.all {
          for id in tower.antennas() { <option value="{id}">{name_of(id)}</option> }
        }
      </select>
      <p id="antenna-tilt">
        <b>"{@antenna.tilt}° down"</b>
        if @antenna.tilt == @antenna.wanted_tilt {
          ", usually {usual_tilt_of(@selected)}°"
        } else {
          ", turning to {@antenna.wanted_tilt}°"
        }
      </p>
      <input
        type="range"
        aria-label="Degrees down"
        min="0"
        max={steepest_tilt}
        disabled={not @is_job_open}
        value={@planned_tilt}
        on.input={current_plan.slide(@selected, value)}
      />
      <small class="muted">
        if @is_job_open {
          "Slide left to plan more reach."
        } else {
          "You can tilt it during a job."
        }
      </small>
      <p id="antenna-load">
        "{console.loads[@selected]} of {channels_per_antenna} channels in use"
      </p>
      <p id="antenna-power">"Power: {power_text(@antenna.power)}"</p>
    </div>
    <SideView id={@selected}/>
  </div>
}
