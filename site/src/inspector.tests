// The side view of one antenna, and its petal on the map.
import test_tabs { BrowserTab, css, role }
import ./drawings { pieces_of }
import ./driver {
  model_job, open_console, path_of, run_for, started_console, text_of, tilt_by_hand,
}
import ./model/coverage
import ./model/radio
import ./model/slice
import ./model/valley { Valley }

with test_tabs

fn beam_reach(tab: BrowserTab) -> F64 { pieces_of(path_of(tab, ".ray.middle"))[0][1].x }

test "an antenna is picked on the map or by name, and shows its own figures" {
  tab = open_console()
  loads = model_job(Valley()).traffic.network.exchange.loads
  tab.click(css(".mast.tower-eastfield .petal:nth-of-type(3)"))
  expect tab.is_visible(role(:img, "Eastfield W from the side"))
  expect text_of(tab, "#antenna-tilt, #antenna-load")
    == "8° down, usually 8°|{loads[11]} of 36 channels in use"
  tab.type("Antenna", "Millbrook W")
  expect text_of(tab, "#antenna-tilt, #antenna-load")
    == "7° down, usually 7°|{loads[2]} of 36 channels in use"
  expect tab.is_disabled("Degrees down")
}

test "tilting up by hand takes time, reaches farther, and is undone by restoring the tilts" {
  tab = started_console()
  (reach, served) = (beam_reach(tab), tab.count(css(".patch.own.clear")))
  tilt_by_hand(tab, 2)
  expect text_of(tab, "#antenna-tilt") == "11° down, turning to 2°"
  run_for(tab, 60)
  expect text_of(tab, "#antenna-tilt") == "2° down, usually 11°"
  expect beam_reach(tab) > reach + 500.0 and tab.count(css(".patch.own.clear")) > served
  expect text_of(tab, "#interference") != "0.00 km²"

  tab.click("Restore the tilts")
  expect tab.value("Degrees down") == "11"
  run_for(tab, 60)
  expect beam_reach(tab) == reach and text_of(tab, "#interference") == "0.00 km²"
}

test "the strip under the side view says who serves the ground along the beam" {
  (tab, valley) = (started_console(), Valley())
  tab.click("Cut the power")
  var job = model_job(valley)
  job.obey(valley, :cut_power)
  heard = coverage.survey(valley.radio, radio.settings_of(job.equipment().antennas))
  along = slice.stations_before(7).map(station => heard[station.cell()])
  served = along.filter(it => it.service() == :clear).map(it => towers.tower_of(it.strongest))
  expect served.any(tower => tower != :beacon_hill)
  for tower in Tower.all {
    expect tab.count(css(".patch.clear.tower-{tower.name}")) == served.count(it => it == tower)
  }

  expect tab.count(css(".patch.hole")) == along.count(it => it.service() == :hole) > 0
}

fn petal_length(tab: BrowserTab) -> F64 {
  tab.bounding_box(css(".mast.tower-westmere .petal:nth-of-type(1)")).width
}

test "an antenna's petal grows as it tilts up" {
  tab = started_console()
  tab.set_reduced_motion(true)
  usual = petal_length(tab)
  tilt_by_hand(tab, 0, antenna: "Westmere E")
  run_for(tab, 60)
  expect petal_length(tab) > usual * 1.4
}
