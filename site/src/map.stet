// The map, and the layer of it that shows who has service.
import extra/zoomable { Zoomable }
import ./alarm { Alarm }
import ./console
import ./current_plan
import ./inspector
import ./land { Land }
import ./legend { Legend }
import ./masts { Mast }
import ./model/coverage { Service }
import ./model/grid { Cell }
import ./model/places { Village }
import ./model/slice
import ./model/towers { Tower, tower_of }
import ./outline
import ./phones { Phones }

pub live survey = if current_plan.is_open {
  coverage.survey(console.valley.radio, current_plan.shown_settings)
} else {
  console.survey
}

// Trouble that's there on an ordinary day is dimmed, so that what the job causes stands out.
live new_holes = cells_that_became(:hole)
live new_interference = cells_that_became(:interference)

fn cells_that_became(service: Service) -> List<Cell> {
  grid.cells_where(cell => {
    @survey[cell].service() == service and console.valley.usual_service[cell] == :clear
  })
}

fn usual_gaps() -> List<Cell> {
  grid.cells_where(cell => {
    @survey[cell].service() != :clear and console.valley.usual_service[cell] != :clear
  })
}

fn territory_of(tower: Tower) -> List<Cell> {
  grid.cells_where(cell => {
    heard = @survey[cell]
    tower_of(heard.strongest) == tower and heard.service() == :clear
  })
}

pub view ValleyMap() {
  <section class="panel" aria-label="Map">
    <Zoomable label="Map of the valley" most={4.0}>
      <div class="layers" class.forecast={current_plan.is_open}>
        <Land valley={console.valley}/>
        <Coverage/>
        <Phones/>
        <svg class="layer" viewBox="0 0 {grid.width} {grid.height}" role="img" aria-label="Towers">
          <Sightline/>
          for tower in Tower.all { <Mast tower={tower}/> }
        </svg>
      </div>
    </Zoomable>
    <Banners/>
    <Legend holes={@new_holes.size} interference={@new_interference.size}/>
  </section>
}

// This is the slice that the side view shows.
view Sightline() {
  <path
    class="sightline"
    d={outline.line(slice.stations_before(inspector.selected).map(station => station.at))}
  />
}

// Nothing is put over the map during a forecast, since it might hide ground that would be lost.
view Banners() {
  if current_plan.is_open { return }

  <div class="banners">
    <Alarm/>
    if console.speed == :paused { <p class="notice">"Paused"</p> }
  </div>
}

view Coverage() {
  <svg class="layer" viewBox="0 0 {grid.width} {grid.height}" role="img" aria-label="Coverage">
    <Hatching/>
    for tower in Tower.all {
      <path class="territory tower-{tower.name}" d={outline.around(territory_of(tower))}/>
    }
    <path class="usual-gaps" d={outline.around(usual_gaps())}/>
    <path class="holes" d={outline.around(@new_holes)}/>
    <path class="interference" d={outline.around(@new_interference)}/>
    if current_plan.shown_change is some(change) {
      <path class="gained" d={outline.around(change.gained)}/>
      <path class="lost" d={outline.around(change.lost)}/>
    }
    for village in Village.all {
      <text class="village" x={village.x} y={village.label_y}>{village.label}</text>
    }
  </svg>
}

// The two kinds of trouble differ in pattern as well as color.
view Hatching() {
  <defs>
    <pattern
      id="hole-hatch"
      width="90"
      height="90"
      patternUnits="userSpaceOnUse"
      patternTransform="rotate(45)"
    >
      <rect width="90" height="90" fill="#12060a" opacity="0.62"/>
      <rect width="16" height="90" fill="#ff5d6c" opacity="0.5"/>
    </pattern>
    <pattern id="interference-dots" width="70" height="70" patternUnits="userSpaceOnUse">
      <rect width="70" height="70" fill="#b983ff" opacity="0.25"/>
      <circle cx="35" cy="35" r="11" fill="#d3b0ff" opacity="0.8"/>
    </pattern>
  </defs>
}
