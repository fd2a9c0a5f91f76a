// The report on a closed job, and its replays.
import test_tabs { css }
import ./driver {
  fade_in, handle_failure, job_seconds, number_in, repair_with_care, restore_and_close, run_until,
  started_console, text_of, work_until_failure,
}
import ./model/job_driver { run_job, started_job }
import ./model/valley { Valley }

with test_tabs

fn cells_for(label: Str, outcome: Result) -> Text {
  tally = outcome.tally
  "{label}|{tally.dropped}|{tally.blocked}|{tally.dropped + tally.blocked}|{clock_text(outcome.seconds)}"
}

test "a whole job, from the first suggestion to the report, and then the same day again" {
  set_time_limit(120s)
  (tab, valley) = (started_console(), Valley())
  calls_at_start = number_in(tab, "#calls-now")
  tab.click("Close the job")
  expect tab.is_visible("The repair isn't done yet.")
  repair_with_care(tab)
  tab.click("Close the job")
  expect tab.is_visible("Not every antenna is back at its usual tilt.")
  restore_and_close(tab)

  (dropped, blocked) = (number_in(tab, "#dropped"), number_in(tab, "#blocked"))
  at_start = started_job(valley)
  plain_cut = replay.run(valley, at_start, :plain_cut)
  expect text_of(tab, "dialog tbody td")
    == [
      "You|{dropped}|{blocked}|{dropped + blocked}|{text_of(tab, "#job-time")}",
      cells_for("Following all the advice", replay.run(valley, at_start, :by_the_book)),
      cells_for("Just cutting the power", plain_cut),
    ].join("|")

  // The same people dial whatever is done to the network, so an untouched day has as many calls.
  var untouched = copy at_start
  run_job(edit untouched, valley, job_seconds(tab))
  dialed = untouched.tally().dialed.with_commas()
  expect text_of(tab, "dialog h2") == "You lost {dropped + blocked} of {dialed} calls"
  expect text_of(tab, "#verdict")
    .starts_with("That's {plain_cut.tally.lost() - dropped - blocked} fewer")

  tab.click("Try the same day again")
  expect text_of(tab, "#dropped, #job-time, #repaired") == "0|0:00|0%"
  expect number_in(tab, "#calls-now") == calls_at_start and tab.count(css("dialog")) == 0
}

test "following all the advice at Westmere ties with its replay, and the next job is Millbrook's" {
  set_time_limit(120s)
  tab = started_console(seed: 2, tower: :westmere)
  work_until_failure(tab)
  expect text_of(tab, "#job-time, .alarm p") == "9:56|Raven Crag SW has failed. It dropped 6 calls."
  handle_failure(tab)
  run_until(tab, ".advice", "The crew is down")
  expect tab.is_disabled("Suggest tilts")
  fade_in(tab)
  restore_and_close(tab)
  expect text_of(tab, "dialog h2, #verdict")
    == "You lost 49 of 2,627 calls|That's 78 fewer than just cutting the power."
  expect tab.texts(css("dialog tbody td")).chunks(5).map(line => line.join("|")) == [
    "You|13|36|49|27:23",
    "Following all the advice|13|36|49|27:23",
    "Just cutting the power|38|89|127|22:59",
  ]

  expect tab.is_disabled("Start over")

  tab.click("Another job")
  expect tab.is_visible("Start the job") and text_of(tab, "aside h2").starts_with("Millbrook")
  expect tab.is_disabled("Start over") and tab.is_disabled("Degrees down")
  expect tab.is_visible("You can tilt it during a job.")
}
