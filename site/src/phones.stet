// The layer of the map that moves: the phones, their calls, and what has just happened to those.
import ./console
import ./model/grid
import ./model/radio
import ./model/towers { Tower, tower_of }
import ./model/traffic { Incident, incident_seconds }
import ./outline { coordinates }

// Hundreds of phones are drawn on every frame, so all those that look alike share one path.
data Paths { idle: Text = "", cut_off: Text = "", callers: List<Text>, links: List<Text> }

fn trace_phones() -> Paths {
  var paths = Paths {
    callers: List.filled(Tower.all.size, ""),
    links: List.filled(Tower.all.size, ""),
  }

  for phone in 0..console.valley.journeys.size {
    at = console.valley.position_of(phone, console.clock)
    start = "M{coordinates(at)}"
    if console.job.traffic.network.exchange.carriers.get(phone) is some(carrier) {
      tower = tower_of(carrier)
      paths.callers[Int(tower)].add("{start}h0")
      paths.links[Int(tower)].add("{start}L{coordinates(radio.position_of(tower))}")
    } else if console.survey[grid.cell_at(at)].service() == :clear {
      paths.idle.add("{start}h0")
    } else {
      paths.cut_off.add("{start}h0")
    }
  }

  paths
}

pub view Phones() {
  live paths = trace_phones()

  <svg class="layer phones" viewBox="0 0 {grid.width} {grid.height}" aria-hidden="true">
    <path class="idle" d={@paths.idle}/>
    <path class="cut-off" d={@paths.cut_off}/>
    for tower in Tower.all {
      <g class="tower-{tower.name}">
        <path class="links" d={@paths.links[Int(tower)]}/>
        <path class="glow" d={@paths.callers[Int(tower)]}/>
        <path class="callers" d={@paths.callers[Int(tower)]}/>
      </g>
    }
    for i, incident in console.job.traffic.incidents key i { <Mark incident={incident}/> }
  </svg>
}

view Mark(incident: Incident) {
  age = (console.clock - F64(incident.second)) / F64(incident_seconds)

  <g class="mark {incident.outcome.name}" transform="translate({incident.at.x} {incident.at.y})">
    match incident.outcome {
      :moved => <circle r={40.0 + 260.0 * age} opacity={max(0.8 - 2.4 * age, 0.0)}/>
      :blocked => <path d="M-42 42l84-84M0-60a60 60 0 1 0 .1 0" opacity={1.0 - age * age}/>
      :dropped => {
        <circle r={60.0 + 500.0 * age} opacity={max(0.7 - 1.6 * age, 0.0)}/>
        <path d="M-48-48l96 96m0-96l-96 96" opacity={1.0 - age * age}/>
      }
    }
  </g>
}
