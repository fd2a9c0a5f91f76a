import test_tabs { becomes_true, css }
import ./drawings { pieces_of }
import ./driver {
  cells_of, cut_and_climb, go_without, job_seconds, model_job, news_after_waiting, number_in,
  open_console, path_of, restart_in_banner, run_for, run_until, started_console, text_of,
  tilt_by_hand,
}
import ./model/coverage
import ./model/grid
import ./model/job_driver { run_job, started_job }
import ./model/radio
import ./model/towers { Tower }
import ./model/valley { Valley }
import ./wording

with test_tabs

test "the job is at the tower that was chosen, and nothing counts before it starts" {
  tab = open_console()
  tab.click("Quarry")

  // The seed in the address holds for this job too.
  job = model_job(Valley(), :quarry)
  expect tab.texts(css(".mast text")) == Tower.all.map(it => "{it.label} {job.calls_on(it)}")
  run_for(tab, 60)
  expect text_of(tab, "#job-time, #handovers") == "0|0:00"
  tab.click("Start the job")
  tab.click("Cut the power")
  expect text_of(tab, ".mast.tower-quarry text") == "Quarry 0"
  expect text_of(tab, ".mast.tower-millbrook text") != "Millbrook 0"
}

test "a cut drops just the tower's calls, once, and opens a hole" {
  (tab, valley) = (started_console(), Valley())
  (on_tower, in_all) = (number_in(tab, "#tower-calls"), number_in(tab, "#calls-now"))
  tab.double_click("Cut the power")
  expect number_in(tab, "#dropped") == on_tower > 30
  expect number_in(tab, "#calls-now") == in_all - on_tower
  expect tab.count(css(".mark.dropped")) == on_tower
  expect text_of(tab, "#tower-state, #power, #tower-calls") == "Off the air|Off|0"

  var job = model_job(valley)
  job.obey(valley, :cut_power)
  heard = coverage.survey(valley.radio, radio.settings_of(job.equipment().antennas))
  usual = grid.cells_where(cell => valley.usual_service[cell] == :clear)
  holes = usual.filter(cell => heard[cell].service() == :hole)
  jammed = usual.filter(cell => heard[cell].service() == :interference)
  expect cells_of(tab, ".holes") == holes and cells_of(tab, "path.interference") == jammed
  expect text_of(tab, "#holes") == wording.area_text(holes.size)
  expect text_of(tab, "#interference") == wording.area_text(jammed.size)
  expect pieces_of(path_of(tab, ".cut-off")).size > 50
}

test "the counts along the top are those of the same job run without the page" {
  (tab, valley) = (started_console(), Valley())
  tab.click("Fade out")
  run_for(tab, 100)
  var job = started_job(valley)
  job.obey(valley, :fade_out)
  run_job(edit job, valley, job_seconds(tab))
  tally = job.tally()
  expect tally.dropped != tally.blocked
  expect text_of(tab, "#handovers, #dropped, #blocked")
    == "{tally.handovers}|{tally.dropped}|{tally.blocked}"
  expect text_of(tab, "#power") == "−{job.traffic.now / 6 * 2} dB"
}

test "the crew won't climb a tower that's on, or one that's still fading" {
  tab = started_console()
  tab.click("Send the crew up")
  expect tab.is_visible("The crew won't climb until all three antennas are silent.")
  tab.click("Fade out")
  run_for(tab, 150)
  tab.click("Send the crew up")
  expect text_of(tab, "#tower-state, #crew") == "Fading out|On the ground"
  run_until(tab, "#tower-state", "Off the air")
  tab.click("Send the crew up")
  expect text_of(tab, "#tower-state, #crew") == "Locked out|Climbing"
}

test "the tower stays locked out until a crew that's called down has landed" {
  tab = started_console()
  cut_and_climb(tab)
  run_until(tab, "#crew", "Repairing")
  tab.click("Call them down")
  tab.click("Fade in")
  expect tab.is_visible("Locked out: the tower can't transmit while its crew is aloft.")
  expect text_of(tab, "#tower-state, #crew") == "Locked out|Coming down"
  expect tab.count(css(".cordon.locked")) == 1
  run_until(tab, "#crew", "On the ground")
  run_for(tab, 30)
  expect text_of(tab, "#tower-state, #power") == "Off the air|Off"
  expect tab.count(css(".cordon.locked")) == 0
  tab.click("Fade in")
  run_until(tab, "#tower-state", "On the air")
  expect number_in(tab, "#tower-calls") > 20
}

test "the lockout doesn't stop a motor on the crew's own tower" {
  tab = started_console()
  cut_and_climb(tab)
  tilt_by_hand(tab, 0, antenna: "Millbrook NE")
  run_for(tab, 60)
  expect text_of(tab, "#tower-state, #antenna-tilt") == "Locked out|0° down, usually 7°"
}

test "the failure raises an alarm, ends the fast speed, and clears after a restart" {
  tab = started_console()
  cut_and_climb(tab)
  tab.click("Fast")
  expect becomes_true(20s, () => tab.is_visible(restart_in_banner))
  expect tab.attribute("Play", "aria-pressed") == "true"
  expect tab.count(css(".petal.broken")) == 1
  expect text_of(tab, ".alarm p") == "Beacon Hill SW has failed. It dropped 3 calls."

  // The crew climbed for 100 seconds, and the repair takes 1,000.
  expect text_of(tab, "#repaired") == "{(job_seconds(tab) - 100) / 10}%"
  tab.click(restart_in_banner)
  expect text_of(tab, ".alarm").ends_with("is restarting. 8:00 to go.")
  tab.click("Fast")
  expect becomes_true(9s, () => tab.count(css(".alarm, .petal.broken")) == 0)
}

test "a step is ticked once it's done, and the advised button stands out" {
  tab = started_console()
  expect text_of(tab, ".done h3") == "" and text_of(tab, "aside .primary") == "Suggest tilts"
  go_without(tab)
  expect text_of(tab, ".done h3") == "Cover the gap"
    and text_of(tab, "aside .primary") == "Fade out"
  tab.click("Cut the power")
  expect text_of(tab, ".done h3") == "Cover the gap|Take the tower off the air"
  expect text_of(tab, ".current h3, aside .primary") == "Repair it|Send the crew up"
}

test "the fast speed ends when the tower is silent, though no suggestion was asked for" {
  tab = started_console()
  tab.click("Fade out")
  tab.click("Fast")
  expect becomes_true(5s, () => text_of(tab, "#tower-state") == "Off the air")
  expect tab.attribute("Play", "aria-pressed") == "true"
}

test "whichever advice is ignored, the fast speed ends just when the next order is due" {
  set_time_limit(120s)
  tab = started_console()
  if each(true, false) { go_without(tab) }
  tab.click("Fade out")
  expect news_after_waiting(tab) == "Millbrook is off the air."
  tab.click("Send the crew up")
  expect news_after_waiting(tab).starts_with("Beacon Hill SW failed")

  is_restarted = each(true, false)
  if is_restarted { tab.click(restart_in_banner) }
  if each(true, false) { go_without(tab) }
  tab.click("Call them down")
  expect news_after_waiting(tab).starts_with("The crew is on the ground")
  tab.click("Send the crew up")
  if is_restarted {
    expect news_after_waiting(tab) == "Beacon Hill SW is working again, and fading in."
    expect text_of(tab, ".advice").ends_with("Ask for a new plan.")
  }

  expect news_after_waiting(tab).starts_with("The crew is on the ground")
  tilt_by_hand(tab, 5)
  tab.click("Fade in")
  expect news_after_waiting(tab) == "Millbrook is at full power."
}
