// What the advice says, the step and the button that it leads to, and when it asks for a new plan.
import test_tabs { becomes_true, css }
import ./driver {
  apply_suggestion, cut_and_climb, finish_repair, go_without, log_of, news_after_waiting,
  report_cells, restart_in_banner, restore_and_close, rows_in, run_to, run_until, slide,
  started_console, text_of, work_until_failure,
}

with test_tabs

test "the advice to restore says that the tilts give cover, until a late restart is over" {
  set_time_limit(120s)
  tab = started_console(tower: :larch_wood)
  work_until_failure(tab)
  expect text_of(tab, "#job-time, .alarm b") == "11:50|Westmere E has failed."
  apply_suggestion(tab)
  run_to(tab, 22, 1)
  expect text_of(tab, ".log li:first-child > *") == "22:01|The repair is done."
  tab.click(restart_in_banner)
  run_until(tab, ".advice", "The crew is down")
  tab.click("Fade in")
  run_until(tab, "aside .primary", "Restore the tilts")

  too_soon = "The tower is back, but a neighbor isn't yet. "
    + "Restoring the tilts ends their interference, and any cover that they give it."
  expect text_of(tab, "#job-time, .advice") == "26:41|{too_soon}"
  run_to(tab, 31, 28)
  expect text_of(tab, ".advice, aside .primary") == "{too_soon}|Restore the tilts"

  // There's nothing new to do, so the fast speed goes on.
  tab.set_frame_rate(60)
  tab.click("Fast")
  expect becomes_true(1s, () => text_of(tab, ".advice") != too_soon)
  expect text_of(tab, "#job-time, .advice, aside .primary")
    == "31:29|The tilts now only cause interference, so put them back.|Restore the tilts"
  expect tab.attribute("Fast", "aria-pressed") == "true"
}

test "the advice is the same whichever way the motors turn" {
  (tab, turning) =
    (started_console(seed: 2), "The motors are turning. Watch the map until they stop.")
  apply_suggestion(tab)
  expect text_of(tab, ".advice") == turning
  run_to(tab, 0, 59)
  tab.click("Undo the last plan")
  expect text_of(tab, ".advice") == turning
}

test "on a phone on its side, the step that's lit can restart the neighbor" {
  tab = started_console(seed: 2)
  tab.resize(844, 390)
  apply_suggestion(tab)
  cut_and_climb(tab)
  run_to(tab, 6, 14)
  cover_buttons = "aside li:first-child button"
  expect text_of(tab, cover_buttons) == "Suggest tilts|Undo the last plan"

  run_to(tab, 6, 15)
  expect text_of(tab, ".current h3, aside .primary") == "Cover the gap|Restart it"
  expect tab.count("Restart it") == 2
  restart = tab.bounding_box(css("aside .primary"))
  expect 0.0 <= restart.y <= 390.0 - restart.height

  tab.click(css(cover_buttons, text: "Restart it"))
  expect log_of(tab).last() == "Quarry NW is restarting."
  expect tab.count("Restart it") == 0 and text_of(tab, "aside .primary") == "Suggest tilts"
}

// How each piece of advice that asks for nothing begins.
const waits: List<Text> = [
  "The motors are turning.",
  "As the signal sinks",
  "The tower is locked out",
  "Calls are coming back",
  "The last antennas are on their way",
]

test "the lit step always has the button for its advice, which is enough to finish a job" {
  set_time_limit(120s)
  (tab, is_restart_late) = (started_console(seed: 2), each(false, true))
  while not tab.is_visible(css("dialog")) {
    advice = text_of(tab, ".advice")
    if waits.any(opening => advice.starts_with(opening)) {
      expect tab.count(css("aside .primary")) == 0
      tab.click("Fast")
      expect becomes_true(60s, () => text_of(tab, ".advice") != advice)
      tab.click("Pause")
      continue
    }

    if is_restart_late and advice.contains("Restart it") {
      run_until(tab, "#crew", "On the ground")
    }

    expect tab.count(css("aside .primary")) == tab.count(css(".current .primary:enabled")) == 1
    tab.click(css(".current .primary"))
    if tab.is_visible(css("#unserved")) { tab.click(css("aside .primary")) }
  }
}

test "the failure unticks the first step, and going without ticks it, though it's still lit" {
  set_time_limit(120s)
  tab = started_console(seed: 2)
  go_without(tab)
  cut_and_climb(tab)
  run_to(tab, 6, 14)
  expect text_of(tab, ".done h3") == "Cover the gap|Take the tower off the air"
  run_to(tab, 6, 15)
  expect text_of(tab, ".done h3") == "Take the tower off the air"

  go_without(tab)
  expect text_of(tab, ".done.current h3, aside .primary") == "Cover the gap|Restart it"
}

test "a step is ticked once it's done, and the advised button stands out" {
  tab = started_console()
  expect text_of(tab, ".done h3") == "" and text_of(tab, "aside .primary") == "Suggest tilts"
  go_without(tab)
  expect text_of(tab, ".done h3") == "Cover the gap"
    and text_of(tab, "aside .primary") == "Fade out"
  tab.click("Cut the power")
  expect text_of(tab, ".done h3") == "Cover the gap|Take the tower off the air"
  expect text_of(tab, ".current h3, aside .primary") == "Repair it|Send the crew up"
}

test "the plan goes stale when Quarry NW is back, and a new one saves calls" {
  set_time_limit(120s)
  tab = started_console(seed: 2)
  work_until_failure(tab)
  expect text_of(tab, "#job-time, .alarm b") == "10:14|Quarry NW has failed."
  tab.click(restart_in_banner)
  apply_suggestion(tab)

  expect news_after_waiting(tab) == "Quarry NW is working again, and fading in."
  expect text_of(tab, ".log li:first-child time") == "18:14"
  expect text_of(tab, "#job-time, aside .primary") == "19:41|Suggest tilts"
  expect text_of(tab, ".advice").ends_with("will jam its callers. Ask for a new plan.")
  tab.click("Suggest tilts")
  expect rows_in(tab) == [
    "Larch Wood NE: From 0° to 11°",
    "Beacon Hill SW: From 2° to 6°",
    "Raven Crag SE: From 7° to 6°",
  ]

  tab.click("Apply 3 tilts")
  finish_repair(tab)
  expect text_of(tab, ".advice") == "The tilts now only cause interference, so put them back."
  restore_and_close(tab)
  expect text_of(tab, "dialog h2") == "You lost 73 of 2,635 calls"
  expect report_cells(tab)
    == "You|33|40|73|27:29|Following all the advice|33|40|73|27:29|Just cutting the power|117|554"
}

test "a restart after the repair brings no advice to plan, and a plan opens with every antenna on" {
  set_time_limit(120s)
  tab = started_console(seed: 2)
  work_until_failure(tab)
  apply_suggestion(tab)
  run_until(tab, "#repaired", "100%")
  tab.click(restart_in_banner)
  slide(tab, 12)
  expect text_of(tab, ".total:has(:checked) .what") == "With every antenna back on"
  tab.click("Cancel")

  finish_repair(tab)
  tab.click("Restore the tilts")
  always(
    () => not text_of(tab, ".advice").contains("Ask"),
    () => { run_until(tab, ".advice", "Everything is as it was") },
  )

  expect text_of(tab, ".done h3").starts_with("Cover the gap")
}
