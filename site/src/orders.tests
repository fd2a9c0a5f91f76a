// What the orders do to the tower and its calls, and which of them the lockout refuses.
import test_tabs { css }
import ./drawings { pieces_of }
import ./driver {
  cells_of, cut_and_climb, job_seconds, model_job, number_in, path_of, run_for, run_until,
  started_console, text_of, tilt_by_hand,
}
import ./model/coverage
import ./model/grid
import ./model/job_driver { run_job, started_job }
import ./model/radio
import ./model/valley { Valley }
import ./wording

with test_tabs

test "a cut drops just the tower's calls, once, and opens a hole" {
  (tab, valley) = (started_console(), Valley())
  (on_tower, in_all) = (number_in(tab, "#tower-calls"), number_in(tab, "#calls-now"))
  tab.double_click("Cut the power")
  expect number_in(tab, "#dropped") == on_tower > 30
  expect number_in(tab, "#calls-now") == in_all - on_tower
  expect tab.count(css(".mark.dropped")) == on_tower
  expect text_of(tab, "#tower-state, #power, #tower-calls") == "Off the air|Off|0"

  var job = model_job(valley)
  job.obey(valley, :cut_power)
  heard = coverage.survey(valley.radio, radio.settings_of(job.equipment().antennas))
  usual = grid.cells_where(cell => valley.usual_service[cell] == :clear)
  holes = usual.filter(cell => heard[cell].service() == :hole)
  jammed = usual.filter(cell => heard[cell].service() == :interference)
  expect cells_of(tab, ".holes") == holes and cells_of(tab, "path.interference") == jammed
  expect text_of(tab, "#holes") == wording.area_text(holes.size)
  expect text_of(tab, "#interference") == wording.area_text(jammed.size)
  expect pieces_of(path_of(tab, ".cut-off")).size > 50
}

test "the counts along the top are those of the same job run without the page" {
  (tab, valley) = (started_console(), Valley())
  tab.click("Fade out")
  run_for(tab, 100)
  var job = started_job(valley)
  job.obey(valley, :fade_out)
  run_job(edit job, valley, job_seconds(tab))
  tally = job.tally()
  expect tally.dropped != tally.blocked
  expect text_of(tab, "#handovers, #dropped, #blocked")
    == "{tally.handovers}|{tally.dropped}|{tally.blocked}"
  expect text_of(tab, "#power") == "−{job.traffic.now / 6 * 2} dB"
}

test "the crew won't climb a tower that's on, or one that's still fading" {
  tab = started_console()
  tab.click("Send the crew up")
  expect tab.is_visible("The crew won't climb until all three antennas are silent.")
  tab.click("Fade out")
  run_for(tab, 150)
  tab.click("Send the crew up")
  expect text_of(tab, "#tower-state, #crew") == "Fading out|On the ground"
  run_until(tab, "#tower-state", "Off the air")
  tab.click("Send the crew up")
  expect text_of(tab, "#tower-state, #crew") == "Locked out|Climbing"
}

test "the tower stays locked out until a crew that's called down has landed" {
  tab = started_console()
  cut_and_climb(tab)
  run_until(tab, "#crew", "Repairing")
  tab.click("Call them down")
  tab.click("Fade in")
  expect tab.is_visible("Locked out: the tower can't transmit while its crew is aloft.")
  expect text_of(tab, "#tower-state, #crew") == "Locked out|Coming down"
  expect tab.count(css(".cordon.locked")) == 1
  run_until(tab, "#crew", "On the ground")
  run_for(tab, 30)
  expect text_of(tab, "#tower-state, #power") == "Off the air|Off"
  expect tab.count(css(".cordon.locked")) == 0
  tab.click("Fade in")
  run_until(tab, "#tower-state", "On the air")
  expect number_in(tab, "#tower-calls") > 20
}

test "the lockout doesn't stop a motor on the crew's own tower" {
  tab = started_console()
  cut_and_climb(tab)
  tilt_by_hand(tab, 0, antenna: "Millbrook NE")
  run_for(tab, 60)
  expect text_of(tab, "#tower-state, #antenna-tilt") == "Locked out|0° down, usually 7°"
}
