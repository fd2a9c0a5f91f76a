import test_tabs { BrowserTab, css, open_tab }
import ./driver {
  apply_suggestion, cut_until_failure, fade_in, finish_repair, handle_failure, job_seconds,
  news_after_waiting, number_in, path_of, repair_with_care, report_cells, restart_in_banner,
  restore_and_close, rows_in, run_for, run_until, slide, started_console, text_of,
  work_until_failure,
}
import ./model/job_driver { run_job, started_job }
import ./model/valley { Valley }

with test_tabs

fn cells_for(label: Str, outcome: Result) -> Text {
  tally = outcome.tally
  "{label}|{tally.dropped}|{tally.blocked}|{tally.dropped + tally.blocked}|{clock_text(outcome.seconds)}"
}

test "a whole job, from the first suggestion to the report, and then the same day again" {
  set_time_limit(120s)
  (tab, valley) = (started_console(), Valley())
  calls_at_start = number_in(tab, "#calls-now")
  tab.click("Close the job")
  expect tab.is_visible("The repair isn't done yet.")
  repair_with_care(tab)
  tab.click("Close the job")
  expect tab.is_visible("Not every antenna is back at its usual tilt.")
  restore_and_close(tab)

  (dropped, blocked) = (number_in(tab, "#dropped"), number_in(tab, "#blocked"))
  at_start = started_job(valley)
  plain_cut = replay.run(valley, at_start, :plain_cut)
  expect text_of(tab, "dialog tbody td")
    == [
      "You|{dropped}|{blocked}|{dropped + blocked}|{text_of(tab, "#job-time")}",
      cells_for("Following all the advice", replay.run(valley, at_start, :by_the_book)),
      cells_for("Just cutting the power", plain_cut),
    ].join("|")

  // The same people dial whatever is done to the network, so an untouched day has as many calls.
  var untouched = copy at_start
  run_job(edit untouched, valley, job_seconds(tab))
  dialed = untouched.tally().dialed.with_commas()
  expect text_of(tab, "dialog h2") == "You lost {dropped + blocked} of {dialed} calls"
  expect text_of(tab, "#verdict")
    .starts_with("That's {plain_cut.tally.lost() - dropped - blocked} fewer")

  tab.click("Try the same day again")
  expect text_of(tab, "#dropped, #job-time, #repaired") == "0|0:00|0%"
  expect number_in(tab, "#calls-now") == calls_at_start and tab.count(css("dialog")) == 0
}

test "the plan goes stale when Quarry NW is back, and a new one saves calls" {
  set_time_limit(120s)
  tab = started_console(seed: 2)
  work_until_failure(tab)
  expect text_of(tab, "#job-time, .alarm b") == "10:14|Quarry NW has failed."
  tab.click(restart_in_banner)
  apply_suggestion(tab)

  expect news_after_waiting(tab) == "Quarry NW is working again, and fading in."
  expect text_of(tab, ".log li:first-child time") == "18:14"
  expect text_of(tab, "#job-time, aside .primary") == "19:41|Suggest tilts"
  expect text_of(tab, ".advice").ends_with("will jam its callers. Ask for a new plan.")
  tab.click("Suggest tilts")
  expect rows_in(tab) == [
    "Larch Wood NE: From 0° to 11°",
    "Beacon Hill SW: From 2° to 6°",
    "Raven Crag SE: From 7° to 6°",
  ]

  tab.click("Apply 3 tilts")
  finish_repair(tab)
  expect text_of(tab, ".advice") == "The tilts now only cause interference, so put them back."
  restore_and_close(tab)
  expect text_of(tab, "dialog h2") == "You lost 73 of 2,635 calls"
  expect report_cells(tab)
    == "You|33|40|73|27:29|Following all the advice|33|40|73|27:29|Just cutting the power|117|554"
}

test "a restart after the repair brings no advice to plan, and a plan opens with every antenna on" {
  set_time_limit(120s)
  tab = started_console(seed: 2)
  work_until_failure(tab)
  apply_suggestion(tab)
  run_until(tab, "#repaired", "100%")
  tab.click(restart_in_banner)
  slide(tab, 12)
  expect text_of(tab, ".total:has(:checked) .what") == "With every antenna back on"
  tab.click("Cancel")

  finish_repair(tab)
  tab.click("Restore the tilts")
  always(
    () => not text_of(tab, ".advice").contains("Ask"),
    () => { run_until(tab, ".advice", "Everything is as it was") },
  )

  expect text_of(tab, ".done h3").starts_with("Cover the gap")
}

fn expect_to_stay_open(tab: BrowserTab, reason: Str) {
  tab.click("Close the job")
  expect tab.is_visible(reason) and tab.is_visible("Close the job")
}

test "once the repair is done, the job stays open until the crew is down and the tower is on" {
  set_time_limit(120s)
  tab = started_console()
  cut_until_failure(tab)
  tab.click(restart_in_banner)
  run_until(tab, "#crew", "Coming down")
  expect_to_stay_open(tab, "The crew is still aloft.")
  run_until(tab, "#crew", "On the ground")
  expect_to_stay_open(tab, "Not every antenna is back at full power.")
}

test "with no seed in the address, each job is a new day, but trying again is the same one" {
  set_time_limit(120s)
  tab = open_tab("/")
  tab.click("Pause")
  tab.set_frame_rate(4)
  first_day = path_of(tab, ".idle")
  tab.click("Quarry")
  tab.click("Millbrook")
  tab.click("Pause")
  expect path_of(tab, ".idle") != first_day

  run_for(tab, 30)
  tab.click("Start the job")
  at_start = text_of(tab, ".mast text")
  repair_with_care(tab)
  restore_and_close(tab)
  tab.click("Try the same day again")
  expect text_of(tab, ".mast text") == at_start
}

test "a closed job stands still, and the next one starts from its work order" {
  set_time_limit(120s)
  tab = started_console()
  repair_with_care(tab)
  restore_and_close(tab)
  tab.click("Back to the map")
  expect tab.is_disabled("Degrees down")
  closed_at = text_of(tab, "#job-time, #dropped, #blocked")
  run_for(tab, 60)
  expect text_of(tab, "#job-time, #dropped, #blocked") == closed_at
  expect text_of(tab, "#holes, #interference") == "0.00 km²|0.00 km²"

  tab.click("See the report")
  tab.click("Another job")
  expect tab.is_visible("Start the job") and text_of(tab, "aside h2").starts_with("Raven Crag")
}

test "following all the advice at Westmere ties with its replay, and the next job is Millbrook's" {
  set_time_limit(120s)
  tab = started_console(seed: 2, tower: :westmere)
  work_until_failure(tab)
  expect text_of(tab, "#job-time, .alarm p") == "9:56|Raven Crag SW has failed. It dropped 6 calls."
  handle_failure(tab)
  run_until(tab, ".advice", "The crew is down")
  expect tab.is_disabled("Suggest tilts")
  fade_in(tab)
  restore_and_close(tab)
  expect text_of(tab, "dialog h2, #verdict")
    == "You lost 49 of 2,627 calls|That's 78 fewer than just cutting the power."
  expect tab.texts(css("dialog tbody td")).chunks(5).map(line => line.join("|")) == [
    "You|13|36|49|27:23",
    "Following all the advice|13|36|49|27:23",
    "Just cutting the power|38|89|127|22:59",
  ]

  expect tab.is_disabled("Start over")

  tab.click("Another job")
  expect tab.is_visible("Start the job") and text_of(tab, "aside h2").starts_with("Millbrook")
  expect tab.is_disabled("Start over") and tab.is_disabled("Degrees down")
  expect tab.is_visible("You can tilt it during a job.")
}
