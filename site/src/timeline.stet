// The job so far, as two charts over the same time: the tower's calls, and the calls that were
// lost.
import ./console
import ./model/grid { Point }
import ./model/history { Reading }
import ./outline
import ./wording { clock_text }

const left = 40.0
const plot_width = 740.0
const plot_height = 52.0
const calls_base = 72.0
const losses_base = 148.0

// How a chart turns a time and a count into a point.
data Scale { seconds: Int, most: Int, base: F64 }

fn x_at(second: Int, seconds: Int) -> F64 { left + plot_width * F64(second) / F64(seconds) }

fn Scale.place(self, second: Int, count: Int) -> Point {
  grid.point(x_at(second, @seconds), @base - plot_height * F64(count) / F64(@most))
}

fn Scale.area(self, readings: [Reading], count: fn(Reading) -> Int) -> Text {
  tops = readings.map(reading => @place(reading.second, count(reading)))
  outline.line([@place(0, 0)] + tops + [@place(readings[readings.size - 1].second, 0)]) + "Z"
}

// The least multiple of `step` that's at least `count` and isn't zero.
fn round_up(count: Int, step: Int) -> Int { max(count.ceil_div(step), 1) * step }

pub view Timeline() {
  live readings = console.job.history.readings + [console.job.reading()]
  live seconds = round_up(console.job.seconds(), 1800)
  live calls = Scale {
    seconds: @seconds,
    most: round_up(@readings.map(reading => reading.calls_on_tower).max() else 0, 20),
    base: calls_base,
  }

  live losses = Scale {
    seconds: @seconds,
    most: round_up(console.tally.lost(), 50),
    base: losses_base,
  }

  <svg
    class="timeline tower-{console.equipment.tower.name}"
    viewBox="0 0 800 166"
    role="img"
    aria-label="Timeline"
  >
    <Aloft readings={@readings} seconds={@seconds}/>
    <Axis scale={@calls}>"Calls on {console.equipment.tower.label}"</Axis>
    <path class="calls" d={@calls.area(@readings, it => it.calls_on_tower)}/>
    <Axis scale={@losses}>
      "Calls lost so far: "
      <tspan class="dropped">"dropped"</tspan>
      " and "
      <tspan class="blocked">"blocked"</tspan>
    </Axis>
    <path class="blocked" d={@losses.area(@readings, it => it.dropped + it.blocked)}/>
    <path class="dropped" d={@losses.area(@readings, it => it.dropped)}/>
    if console.job.failure is some(failure) {
      <path class="failure" d="M{x_at(failure.second, @seconds).round()} 20V{losses_base}"/>
      <text class="dropped" x={x_at(failure.second, @seconds) + 5.0} y="48">"Failure"</text>
    }
    for sixth in 0..=6 {
      <text class="time" x={x_at(sixth, 6)} y="162">{clock_text(@seconds * sixth / 6)}</text>
    }
  </svg>
}

view Axis(scale: Scale, children: view()) {
  top = scale.base - plot_height

  <path class="rule" d="M{left} {top}h{plot_width}M{left} {scale.base}h{plot_width}"/>
  <text class="count most" x={left - 6.0} y={top + 4.0}>"{scale.most}"</text>
  <text class="count" x={left - 6.0} y={scale.base + 2.0}>"0"</text>
  <text class="title" x={left} y={top - 6.0}>children()</text>
}

// A band for each time that the crew was up the tower.
view Aloft(readings: [Reading], seconds: Int) {
  <path class="aloft" d={aloft_bands(readings, seconds)}/>
  if readings.first_where(reading => reading.is_crew_aloft) is some(first) {
    <text class="crew" x={x_at(first.second, seconds) + 5.0} y="33">"Crew aloft"</text>
  }
}

fn aloft_bands(readings: [Reading], seconds: Int) -> Text {
  var path = "", from = 0.0
  for i, reading in readings {
    if not reading.is_crew_aloft { continue }
    x = x_at(reading.second, seconds)
    if readings.get(i - 1)?.is_crew_aloft != true { from = x }
    if readings.get(i + 1)?.is_crew_aloft != true {
      path.add("M{from} {calls_base}H{x}v{-plot_height}H{from}Z")
    }
  }

  path
}
