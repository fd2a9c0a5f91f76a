// One antenna seen from the side, with its beam, the hills in its way and who serves the ground.
import ./current_plan
import ./map
import ./model/antenna { full_power }
import ./model/coverage { Reception }
import ./model/grid { Point }
import ./model/radio { beam_height_degrees, mast_meters }
import ./model/slice { Station, longest_meters, step_meters }
import ./model/towers { AntennaId, name_of, tower_of }
import ./outline

// The picture's units are meters across, but heights are stretched so that the hills show.
const left_margin = 150.0
const ground_line = 1130.0
const stretch = 3.4

fn place(meters: F64, height: F64) -> Point {
  grid.point(left_margin + meters, ground_line - (height - 30.0) * stretch)
}

pub view SideView(id: AntennaId) {
  live stations = slice.stations_before(id)
  live skyline = outline.line(@stations.map(station => place(station.meters, station.height)))
  live top = place(0.0, @stations[0].height + mast_meters)
  live foot = place(0.0, @stations[0].height)

  <svg
    class="tower-{tower_of(id).name}"
    viewBox="0 0 {longest_meters + 2.0 * left_margin} 1340"
    role="img"
    aria-label="{name_of(id)} from the side"
  >
    <Beam id={id} stations={@stations}/>
    <path class="ground" d="{@skyline}V{ground_line}H0V{@foot.y}Z"/>
    <path class="skyline" d={@skyline}/>
    <path class="pole" d={outline.line([@foot, @top])}/>
    <circle cx={@top.x} cy={@top.y} r="34"/>
    for i, station in @stations key i {
      <Patch id={id} meters={station.meters} heard={map.survey[station.cell()]}/>
    }
    for km in 0..=5 {
      <text x={left_margin + F64(km) * 1000.0} y="1320">"{km} km"</text>
    }
    <text class="caption" x={longest_meters + left_margin} y="110">
      if current_plan.is_open {
        "Forecast, at {current_plan.shown_settings[id].tilt}° down"
      } else {
        "Heights are stretched, and the strip shows who serves the ground."
      }
    </text>
  </svg>
}

// The beam is a fan of rays, which are brightest in its middle.
view Beam(id: AntennaId, stations: [Station]) {
  live setting = current_plan.shown_settings[id]

  <g opacity={F64(@setting.power) / F64(full_power)}>
    for ray in -14..=14 {
      degrees_off = F64(ray) * beam_height_degrees / 14.0
      (meters, height) = slice.ray_end(stations, F64(@setting.tilt) + degrees_off)
      <path
        class="ray"
        class.middle={ray == 0}
        d={outline.line([place(0.0, stations[0].height + mast_meters), place(meters, height)])}
        opacity={1.0 - F64(ray.abs()) / 16.0}
      />
    }
  </g>
}

view Patch(id: AntennaId, meters: F64, heard: Reception) {
  <rect
    class="patch {heard.service().name} tower-{tower_of(heard.strongest).name}"
    class.own={heard.strongest == id}
    x={left_margin + meters - step_meters / 2.0}
    y={ground_line + 12.0}
    width={step_meters}
    height="64"
  />
}
