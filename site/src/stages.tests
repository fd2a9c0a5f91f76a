// Starting a job, giving it up and closing it.
import test_tabs { BrowserTab, css, open_tab, wait }
import ./driver {
  cut_and_climb, cut_until_failure, go_without, job_seconds, model_job, number_in, open_console,
  path_of, repair_with_care, restart_in_banner, restore_and_close, run_for, run_until,
  started_console, text_of,
}
import ./model/towers { Tower }
import ./model/valley { Valley }

with test_tabs

test "the job is at the tower that was chosen, and nothing counts before it starts" {
  tab = open_console()
  tab.click("Quarry")

  // The seed in the address holds for this job too.
  job = model_job(Valley(), :quarry)
  expect tab.texts(css(".mast text")) == Tower.all.map(it => "{it.label} {job.calls_on(it)}")
  run_for(tab, 60)
  expect text_of(tab, "#job-time, #handovers") == "0|0:00"
  tab.click("Start the job")
  tab.click("Cut the power")
  expect text_of(tab, ".mast.tower-quarry text") == "Quarry 0"
  expect text_of(tab, ".mast.tower-millbrook text") != "Millbrook 0"
}

test "starting over asks first, and then leaves nothing of the old job behind" {
  set_time_limit(120s)
  tab = started_console()
  tab.click("Cut the power")
  go_without(tab)
  tab.click("Play")
  tab.click("Start over")
  asked_at = job_seconds(tab)
  wait(2s)
  expect job_seconds(tab) == asked_at
  tab.click("Keep going")
  expect number_in(tab, "#dropped") > 0

  tab.click("Suggest tilts")
  tab.click("Start over")
  tab.click("Give it up")
  expect text_of(tab, "#dropped, #tower-state, #holes") == "0|0.00 km²|On the air"
  tab.click("Start the job")
  expect tab.is_visible("Suggest tilts") and tab.count(css("path.lost")) == 0
}

test "a reload gives up the job without asking" {
  tab = started_console()
  cut_and_climb(tab)
  tab.reload()
  expect tab.browser_messages().is_empty() and tab.is_visible("Start the job")
  expect text_of(tab, "#dropped, #tower-state") == "0|On the air"
}

fn expect_to_stay_open(tab: BrowserTab, reason: Str) {
  tab.click("Close the job")
  expect tab.is_visible(reason) and tab.is_visible("Close the job")
}

test "once the repair is done, the job stays open until the crew is down and the tower is on" {
  set_time_limit(120s)
  tab = started_console()
  cut_until_failure(tab)
  tab.click(restart_in_banner)
  run_until(tab, "#crew", "Coming down")
  expect_to_stay_open(tab, "The crew is still aloft.")
  run_until(tab, "#crew", "On the ground")
  expect_to_stay_open(tab, "Not every antenna is back at full power.")
}

test "a closed job stands still, and the next one starts from its work order" {
  set_time_limit(120s)
  tab = started_console()
  repair_with_care(tab)
  restore_and_close(tab)
  tab.click("Back to the map")
  expect tab.is_disabled("Degrees down")
  closed_at = text_of(tab, "#job-time, #dropped, #blocked")
  run_for(tab, 60)
  expect text_of(tab, "#job-time, #dropped, #blocked") == closed_at
  expect text_of(tab, "#holes, #interference") == "0.00 km²|0.00 km²"

  tab.click("See the report")
  tab.click("Another job")
  expect tab.is_visible("Start the job") and text_of(tab, "aside h2").starts_with("Raven Crag")
}

test "with no seed in the address, each job is a new day, but trying again is the same one" {
  set_time_limit(120s)
  tab = open_tab("/")
  tab.click("Pause")
  tab.set_frame_rate(4)
  first_day = path_of(tab, ".idle")
  tab.click("Quarry")
  tab.click("Millbrook")
  tab.click("Pause")
  expect path_of(tab, ".idle") != first_day

  run_for(tab, 30)
  tab.click("Start the job")
  at_start = text_of(tab, ".mast text")
  repair_with_care(tab)
  restore_and_close(tab)
  tab.click("Try the same day again")
  expect text_of(tab, ".mast text") == at_start
}
