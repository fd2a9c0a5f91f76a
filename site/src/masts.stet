// The towers on the map. Each antenna is a petal, which lengthens as it tilts upward.
import ./console
import ./current_plan
import ./inspector
import ./model/antenna { full_power }
import ./model/towers { AntennaId, Tower, bearing_of, name_of, steepest_tilt }

pub view Mast(tower: Tower) {
  live calls = tower.antennas().sum(id => console.loads[id])

  gap = label_bearing(tower).to_radians()

  <g class="mast tower-{tower.name}" transform="translate({tower.x} {tower.y})">
    if tower == console.equipment.tower {
      <circle class="cordon" class.locked={console.equipment.crew.is_aloft()} r="250"/>
    }
    for id in tower.antennas() { <Petal id={id}/> }
    <circle class="hub" r="62"/>
    <text x={gap.sin() * 950.0} y={60.0 - gap.cos() * 480.0}>
      "{tower.label} " <tspan>"{@calls}"</tspan>
    </text>
  </g>
}

// A tower's name goes in whichever gap between its petals is nearest to straight up or down.
fn label_bearing(tower: Tower) -> F64 {
  gaps = tower.antennas().reversed().map(id => F64(bearing_of(id) + 60))
  gaps.min_by(gap => gap.to_radians().sin().abs().round_to(3)) else 0.0
}

// For a keyboard, the side view has a list of the same antennas.
view Petal(id: AntennaId) {
  live setting = current_plan.shown_settings[id]
  live scale = 2.6 + 0.28 * F64(steepest_tilt - @setting.tilt)

  <path
    class="petal"
    role="presentation"
    class.broken={console.equipment.antennas[id].health != :working}
    class.selected={inspector.selected == id}
    on.click={inspector.inspect(id)}
    d="M0 0C-34-26-36-88 0-100C36-88 34-26 0 0Z"
    style.rotate="{bearing_of(id)}deg"
    style.scale={@scale}
    style.fill-opacity={0.75 * F64(@setting.power) / F64(full_power)}
  />
  if current_plan.is_crowded(id) { <CrowdMark id={id} meters={@scale * 70.0}/> }
}

// A warning sign. It stands on the petal, so as to hide little of the ground.
view CrowdMark(id: AntennaId, meters: F64) {
  bearing = F64(bearing_of(id)).to_radians()

  <g
    class="crowd-mark"
    data-antenna={name_of(id)}
    transform="translate({bearing.sin() * meters} {-bearing.cos() * meters})"
  >
    <path d="M0-135L135 100H-135ZM0-45V25M0 62v1"/>
  </g>
}
