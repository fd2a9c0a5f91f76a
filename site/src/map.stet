// The map, and the layer of it that shows who has service.
import extra/zoomable { Zoomable }
import ./alarm { Alarm }
import ./console
import ./coverage { Service }
import ./grid { Cell }
import ./land { Land }
import ./masts { Mast }
import ./offer
import ./outline
import ./phones { Phones }
import ./places { Village }
import ./towers { Tower, tower_of }
import ./wording { area_text }

live survey = if offer.is_open {
  coverage.survey(console.valley.radio, offer.shown_settings)
} else {
  console.survey
}

// Trouble that's there on an ordinary day is dimmed, so that what the job causes stands out.
live new_holes = cells_that_became(:hole)
live new_interference = cells_that_became(:interference)

fn cells_that_became(service: Service) -> List<Cell> {
  grid.cells_where(cell => {
    @survey[cell].service() == service and console.valley.usual_service[cell] == :clear
  })
}

fn usual_gaps() -> List<Cell> {
  grid.cells_where(cell => {
    @survey[cell].service() != :clear and console.valley.usual_service[cell] != :clear
  })
}

fn territory_of(tower: Tower) -> List<Cell> {
  grid.cells_where(cell => {
    heard = @survey[cell]
    tower_of(heard.strongest) == tower and heard.service() == :clear
  })
}

pub view ValleyMap() {
  <section class="panel" aria-label="Map">
    <Zoomable label="Map of the valley" most={4.0}>
      <div class="layers" class.forecast={offer.is_open}>
        <Land valley={console.valley}/>
        <Coverage/>
        <Phones/>
        <svg class="layer" viewBox="0 0 {grid.width} {grid.height}" role="img" aria-label="Towers">
          for tower in Tower.all { <Mast tower={tower}/> }
        </svg>
      </div>
    </Zoomable>
    <div class="banners"><Alarm/><ClockNotice/></div>
    <Legend/>
  </section>
}

view ClockNotice() {
  if offer.is_open {
    <p class="notice">
      "Forecast, with the clock held:"
      <i class="key-gained"></i>"gains service"
      <i class="key-lost"></i>"loses service"
    </p>
  } else if console.speed == :paused {
    <p class="notice">"Paused"</p>
  }
}

view Coverage() {
  <svg class="layer" viewBox="0 0 {grid.width} {grid.height}" role="img" aria-label="Coverage">
    <Hatching/>
    for tower in Tower.all {
      <path class="territory tower-{tower.name}" d={outline.around(territory_of(tower))}/>
    }
    <path class="usual-gaps" d={outline.around(usual_gaps())}/>
    <path class="holes" d={outline.around(@new_holes)}/>
    <path class="interference" d={outline.around(@new_interference)}/>
    if offer.shown_change is some(change) {
      <path class="gained" d={outline.around(change.gained)}/>
      <path class="lost" d={outline.around(change.lost)}/>
    }
    for village in Village.all {
      <text class="village" x={village.x} y={village.label_y}>{village.label}</text>
    }
  </svg>
}

// The two kinds of trouble differ in pattern as well as color.
view Hatching() {
  <defs>
    <pattern
      id="hole-hatch"
      width="90"
      height="90"
      patternUnits="userSpaceOnUse"
      patternTransform="rotate(45)"
    >
      <rect width="90" height="90" fill="#12060a" opacity="0.62"/>
      <rect width="16" height="90" fill="#ff5d6c" opacity="0.5"/>
    </pattern>
    <pattern id="interference-dots" width="70" height="70" patternUnits="userSpaceOnUse">
      <rect width="70" height="70" fill="#b983ff" opacity="0.25"/>
      <circle cx="35" cy="35" r="11" fill="#d3b0ff" opacity="0.8"/>
    </pattern>
  </defs>
}

view Legend() {
  <ul class="legend" aria-label="Legend">
    <li data-tip="A call has the color of the tower that carries it.">
      <i class="key-call"></i>"In a call"
    </li>
    <li data-tip="A call was cut off partway."><i class="key-dropped">"✕"</i>"Dropped"</li>
    <li data-tip="A call couldn't start, for want of a signal or a free channel.">
      <i class="key-blocked">"⊘"</i>"Blocked"
    </li>
    <li data-tip="This has no service on an ordinary day either.">
      <i class="key-usual"></i>"Usual gaps"
    </li>
    <li class="end" data-tip="This usually has service, but now no antenna is strong enough.">
      <i class="key-hole"></i>"New holes" <b id="holes">{area_text(@new_holes.size)}</b>
    </li>
    <li data-tip="This usually has service, but now the antennas drown each other out.">
      <i class="key-interference"></i>
      "New interference"
      <b id="interference">{area_text(@new_interference.size)}</b>
    </li>
  </ul>
}
