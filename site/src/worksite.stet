// The tower under repair, as a picture and in figures.
import icons { Icon }
import ./console
import ./model/antenna { full_power }
import ./model/crew { climb_seconds, repair_seconds }
import ./model/progress
import ./wording { power_text }

pub view Worksite() {
  live tower = console.equipment.tower
  live power = progress.tower_power(console.equipment)
  live repaired = console.equipment.crew.seconds_worked * 100 / repair_seconds

  <div class="worksite tower-{@tower.name}">
    <Picture power={@power}/>
    <div>
      <h2>
        {@tower.label}
        if console.equipment.crew.is_aloft() {
          <span id="tower-state" class="tag locked"><Icon name={icons.lock}/>"Locked out"</span>
        } else {
          <span id="tower-state" class="tag">{progress.tower_state(console.equipment).label}</span>
        }
      </h2>
      <dl>
        <dt>"Power"</dt>
        <dd>
          <Bar percent={@power * 100 / full_power}/><span id="power">{power_text(@power)}</span>
        </dd>
        <dt>"Repair"</dt>
        <dd><Bar percent={@repaired}/><span id="repaired">"{@repaired}%"</span></dd>
        <dt>"Calls"</dt>
        <dd id="tower-calls">"{console.job.calls_on(@tower)}"</dd>
        <dt>"Crew"</dt>
        <dd id="crew">{progress.crew_state(console.equipment).label}</dd>
      </dl>
    </div>
  </div>
}

view Bar(percent: Int) {
  <span class="bar" aria-hidden="true"><span style.width="{percent}%"></span></span>
}

view Picture(power: Int) {
  live rise = 76.0 * F64(console.equipment.crew.height) / F64(climb_seconds)

  <svg viewBox="0 0 110 130" aria-hidden="true">
    <path class="hill" d="M0 130v-6q55-14 110 0v6z"/>
    <path
      class="lattice"
      d="M41 118l11-102h6l11 102M42 108l24-17H44l20-17H46l16-16H48l13-14H49M68 108l-24-17m22 0l-20-17m18 0l-16-16m14 0l-13-14M42 108h26"
    />
    <path class="panels" d="M46 16v18M55 12v18M64 16v18"/>
    <g class="waves" opacity={F64(power) / F64(full_power)}>
      <path d="M37 15q-6 10 0 20M73 15q6 10 0 20"/>
      <path d="M28 10q-9 15 0 30M82 10q9 15 0 30"/>
      <path d="M19 5q-12 20 0 40M91 5q12 20 0 40"/>
    </g>
    if console.equipment.crew.is_aloft() {
      <Climber x={41.0 + @rise * 0.09} y={118.0 - @rise}/>
      <Climber x={69.0 - @rise * 0.08} y={118.0 - @rise * 0.88}/>
    } else {
      <Climber x={24.0} y={120.0}/>
      <Climber x={86.0} y={120.0}/>
    }
    if progress.crew_state(console.equipment) == :repairing {
      <path class="spark" d="M53 23l-4-4m8 3l3-5m-2 9l6-1m-12 2l-5 2"/>
    }
  </svg>
}

// The position is that of the feet.
view Climber(x: F64, y: F64) {
  <g class="climber" transform="translate({x} {y})">
    <path d="M-2.5 0l2.5-6l2.5 6M0-6v-5M-3.5-8l3.5-3l3.5 3"/>
    <circle cy="-14.5" r="2.4"/>
  </g>
}
