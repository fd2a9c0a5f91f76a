// The bottom layer of the map: the hills as stacked contours, the lake, the roads and the houses.
import random
import ./model/grid
import ./model/places { Village }
import ./model/terrain
import ./model/valley { Valley }
import ./outline

const contour_meters = 20.0
const contour_count = 15

pub view Land(valley: Valley) {
  <svg class="land" width="2400" viewBox="0 0 {grid.width} {grid.height}" aria-hidden="true">
    <rect class="lake" width={grid.width} height={grid.height}/>
    for step in 0..contour_count {
      <Contour
        path={outline.above(valley.heights, terrain.lake_level + F64(step) * contour_meters)}
        step={step}
      />
    }
    for i, road in valley.roads key i {
      <path class="road" class.ferry={road.is_ferry} d={outline.line(road.points)}/>
    }
    for village in Village.all { <path class="houses" d={houses_of(village)}/> }
  </svg>
}

// A light copy and a dark copy peep out from under each band, as if it were lit from the northwest.
view Contour(path: Str, step: Int) {
  <path class="shaded" d={path} transform="translate(22 28)"/>
  <path class="lit" d={path} transform="translate(-7 -9)"/>
  <path d={path} fill="hsl({186 - step * 5} {24 - step}% {13.0 + F64(step) * 1.9}%)"/>
}

fn houses_of(village: Village) -> Text {
  var rng = random.new(Int(village)), path = ""
  for across in -7..=7 {
    for down in -7..=7 {
      offset = grid.point(F64(across * 88 + down * 20), F64(down * 88 - across * 20))
      if offset.length() / village.radius > 0.45 + 0.65 * rng.float() { continue }
      path.add("M{outline.coordinates(village.center() + offset)}l48-11 9 40-48 11z")
    }
  }

  path
}
