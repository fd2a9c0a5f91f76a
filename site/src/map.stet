// The map, and the layer of it that shows who has service.
import extra/zoomable { Zoomable }
import ./console
import ./grid
import ./land { Land }
import ./outline
import ./places { Village }
import ./towers { Tower, tower_of }

pub view ValleyMap() {
  <Zoomable label="Map of the valley" most={4.0}>
    <div class="layers">
      <Land valley={console.valley}/>
      <svg class="layer" viewBox="0 0 {grid.width} {grid.height}" role="img" aria-label="Coverage">
        <Hatching/>
        <Coverage/>
        for village in Village.all {
          <text class="village" x={village.x} y={village.y + village.radius + 170.0}>
            {village.label}
          </text>
        }
      </svg>
    </div>
  </Zoomable>
}

view Coverage() {
  for tower in Tower.all {
    <path
      class="territory tower-{tower.name}"
      d={outline.of_cells_where(
        console.survey,
        heard => heard.service() == :clear and tower_of(heard.strongest) == tower,
      )}
    />
  }
  <path
    class="holes"
    d={outline.of_cells_where(console.survey, heard => heard.service() == :hole)}
  />
  <path
    class="interference"
    d={outline.of_cells_where(console.survey, heard => heard.service() == :interference)}
  />
}

// The two kinds of trouble differ in pattern as well as color.
view Hatching() {
  <defs>
    <pattern
      id="hole-hatch"
      width="90"
      height="90"
      patternUnits="userSpaceOnUse"
      patternTransform="rotate(45)"
    >
      <rect width="90" height="90" fill="#12060a" opacity="0.62"/>
      <rect width="16" height="90" fill="#ff5d6c" opacity="0.5"/>
    </pattern>
    <pattern id="interference-dots" width="70" height="70" patternUnits="userSpaceOnUse">
      <rect width="70" height="70" fill="#b983ff" opacity="0.25"/>
      <circle cx="35" cy="35" r="13" fill="#d3b0ff"/>
    </pattern>
  </defs>
}
