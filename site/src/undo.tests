// What "Undo the last plan" does, and when there's something to undo.
import test_tabs { BrowserTab, css }
import ./driver {
  add_row, apply_suggestion, cells_of, climb_until_failure, close_and_report, cut_until_failure,
  fade_out, finish_repair, go_without, handle_failure, job_seconds, logged_by, repair_with_care,
  report_cells, restart_in_banner, restore_and_close, restore_tilts, rows_in, run_until, slide,
  started_console, step_until, text_of, tilt_all_21, tilt_by_hand, with_suggestion,
  work_until_failure,
}
import ./model/equipment { Equipment }
import ./model/forecast { Forecast }
import ./model/plan { Row }
import ./model/valley { Valley }

with test_tabs

const undo = "Undo the last plan"

fn with_first_plan() -> BrowserTab {
  tab = started_console(seed: 2)
  apply_suggestion(tab)
  tab
}

fn tilt_of(tab: BrowserTab, name: Str) -> Text {
  tab.type("Antenna", name)
  text_of(tab, "#antenna-tilt")
}

test "a plan that's undone at once is as good as going without" {
  set_time_limit(120s)
  tab = started_console(seed: 2)
  expect tab.is_disabled(undo)
  go_without(tab)
  expect tab.is_disabled(undo)
  for button in ["Suggest tilts", "Apply 2 tilts"] { tab.click(button) }
  expect not tab.is_disabled(undo)
  tab.click(undo)
  for name in ["Beacon Hill SW", "Quarry NW"] {
    expect tilt_of(tab, name) == "11° down, usually 11°"
  }

  expect tab.is_disabled(undo) and job_seconds(tab) == 0
  expect text_of(tab, ".advice").starts_with("Fade the tower")

  fade_out(tab)
  climb_until_failure(tab)
  handle_failure(tab)
  finish_repair(tab)
  restore_and_close(tab)
  expect text_of(tab, "dialog h2") == "You lost 304 of 2,599 calls"
  expect report_cells(tab)
    == "You|59|245|304|27:05|Following all the advice|33|40|73|27:29|Just cutting the power|117|554"
}

test "the motors turn back at their usual speed, and the log says so" {
  set_time_limit(120s)
  tab = with_first_plan()
  run_until(tab, ".advice", "Fade the tower")
  expect text_of(tab, "#job-time") == "0:59"
  expect logged_by(tab, [undo]) == [
    "The last plan was undone.",
    "Beacon Hill SW is tilting to 11°.",
    "Quarry NW is tilting to 11°.",
  ]

  expect text_of(tab, ".advice").starts_with("The motors are turning.")
  for (name, time_back) in [("Quarry NW", "1:29"), ("Beacon Hill SW", "1:59")] {
    tab.type("Antenna", name)
    tab.focus("Pause")
    step_until(tab, () => text_of(tab, "#antenna-tilt") == "11° down, usually 11°")
    expect text_of(tab, "#job-time") == time_back
  }
}

test "only the last plan that was applied is undone" {
  tab = with_first_plan()
  tilt_by_hand(tab, 12, antenna: "Beacon Hill N")
  slide(tab, 0, antenna: "Larch Wood NE")
  for button in ["Cancel", undo] { tab.click(button) }
  expect tilt_of(tab, "Beacon Hill N") == "4° down, usually 4°"
  expect tilt_of(tab, "Beacon Hill SW") == "11° down, turning to 1°"
  expect tilt_of(tab, "Quarry NW") == "11° down, turning to 6°"
  expect tab.is_disabled(undo)
}

test "the log has nothing for a row that changed no tilt" {
  tab = with_suggestion(seed: 2)
  tab.click("Tilt Beacon Hill SW")
  add_row(tab, "Larch Wood NE")
  tab.click("Apply 1 tilt")
  expect logged_by(tab, [undo]) == ["The last plan was undone.", "Quarry NW is tilting to 11°."]
}

test "an undo answers the advice to ask for tilts, and leaves the crew and the restart" {
  set_time_limit(120s)
  tab = started_console(seed: 2)
  work_until_failure(tab)
  expect text_of(tab, "#job-time, .alarm b") == "10:14|Quarry NW has failed."
  tab.click(restart_in_banner)
  expect text_of(tab, ".advice").starts_with("Ask for tilts")
  tab.click(undo)
  expect tilt_of(tab, "Beacon Hill SW") == "1° down, turning to 11°"
  expect tilt_of(tab, "Quarry NW") == "6° down, turning to 11°"
  expect text_of(tab, ".advice").starts_with("The tower is locked out")

  run_until(tab, ".log li:first-child", "working again")
  expect text_of(tab, ".log li:first-child > *")
    == "18:14|Quarry NW is working again, and fading in."

  // The crew reached the top at 5:39, and the repair takes 1,000 seconds.
  expect text_of(tab, "#crew") == "Repairing"
  expect text_of(tab, "#repaired") == "{(job_seconds(tab) - 339) / 10}%"
}

test "there's nothing to undo after the tilts are restored, or in a new job" {
  set_time_limit(120s)
  tab = with_first_plan()
  tab.click("Restore the tilts")
  expect tab.is_disabled(undo)
  apply_suggestion(tab)
  expect not tab.is_disabled(undo)
  for button in ["Start over", "Give it up", "Start the job"] { tab.click(button) }
  expect tab.is_disabled(undo)
}

fn with_all_as_it_was() -> BrowserTab {
  tab = started_console(seed: 2)
  repair_with_care(tab)
  restore_tilts(tab)
  tab.type("Antenna", "Millbrook NE")
  tab
}

test "a plan can be undone after the repair, which lets the job close" {
  set_time_limit(120s)
  tab = with_all_as_it_was()
  expect text_of(tab, "#job-time") == "27:29" and tab.is_disabled(undo)
  tilt_by_hand(tab, 0)
  tab.click("Close the job")
  expect tab.is_visible("Not every antenna is back at its usual tilt.")
  tab.click(undo)
  close_and_report(tab)
  expect report_cells(tab).starts_with("You|33|40|")
}

test "there's nothing to undo in a new try at the same day" {
  set_time_limit(480s)
  tab = with_all_as_it_was()
  for degrees in [0, 7] { tilt_by_hand(tab, degrees) }
  expect not tab.is_disabled(undo)
  for button in ["Close the job", "Try the same day again"] { tab.click(button) }
  expect tab.is_disabled(undo)
}

test "carrying on and going without leave the last plan to be undone" {
  tab = with_first_plan()
  for button in ["Suggest tilts", "Carry on", "Suggest tilts"] { tab.click(button) }
  slide(tab, 5)
  tab.click("Go without")
  expect logged_by(tab, [undo]).size == 3
}

// The first plan, and then one that moves Beacon Hill SW again and Larch Wood NE for the first
// time.
fn with_two_plans() -> BrowserTab {
  tab = with_first_plan()
  slide(tab, 9)
  slide(tab, 0, antenna: "Larch Wood NE")
  tab.click("Apply 2 tilts")
  tab
}

test "an undo to an earlier plan's tilt shows what it loses, and is made by Apply" {
  tab = with_two_plans()
  expect logged_by(tab, [undo, "Cancel"]).is_empty()
  tab.click(undo)
  expect text_of(tab, "aside h3") == "Undoing the last plan|Together"
  expect rows_in(tab) == ["Beacon Hill SW: From 9° to 1°", "Larch Wood NE: From 0° to 11°"]
  expect tab.is_focused("Apply 2 tilts")
  expect tilt_of(tab, "Beacon Hill SW") == "11° down, turning to 9°"
  expect tilt_of(tab, "Larch Wood NE") == "11° down, turning to 0°"

  var equipment = Equipment(:millbrook)
  for (id, tilt) in [(7, 9), (14, 6), (15, 0)] { equipment.obey(:tilt(id, tilt)) }
  undo_rows = [Row { antenna: 7, tilt: 1 }, Row { antenna: 15, tilt: 11 }]
  expected = Forecast(Valley(), equipment, undo_rows, :once_off).totals[:once_off]
  expect cells_of(tab, "path.lost") == expected.lost and not expected.lost.is_empty()
  expect cells_of(tab, "path.gained") == expected.gained

  tab.click("Cancel")
  expect logged_by(tab, [undo, "Apply 2 tilts"]) == [
    "The last plan was undone.",
    "Beacon Hill SW is tilting to 1°.",
    "Larch Wood NE is tilting to 11°.",
  ]

  expect tilt_of(tab, "Beacon Hill SW") == "11° down, turning to 1°"
  expect tilt_of(tab, "Larch Wood NE") == "11° down, usually 11°"
  expect tilt_of(tab, "Quarry NW") == "11° down, turning to 6°"
  expect tab.is_disabled(undo)
}

test "an undo whose rows are changed is a new plan, which can be undone in its turn" {
  tab = with_two_plans()
  lines_before = tab.count(css(".log li"))
  for button in [undo, each("Tilt Larch Wood NE", "Remove Larch Wood NE")] { tab.click(button) }
  expect text_of(tab, "aside h3") == "Your tilts|Together"
  tab.click("Apply 1 tilt")
  expect tab.count(css(".log li")) == lines_before + 1
  expect logged_by(tab, [undo, "Apply 1 tilt"])
    == ["The last plan was undone.", "Beacon Hill SW is tilting to 9°."]
}

test "sliding back by hand is a new plan, though it has the rows of an undo" {
  tab = with_first_plan()
  for degrees in [9, 1] { tilt_by_hand(tab, degrees) }
  expect logged_by(tab, [undo, "Apply 1 tilt"]).last() == "Beacon Hill SW is tilting to 9°."
}

test "an undo that waits for Apply answers the advice only then" {
  tab = with_two_plans()
  cut_until_failure(tab)
  for button in [restart_in_banner, undo, "Cancel"] { tab.click(button) }
  expect text_of(tab, ".advice").starts_with("Ask for tilts")
  for button in [undo, "Apply 2 tilts"] { tab.click(button) }
  expect text_of(tab, ".advice").starts_with("The tower is locked out")
}

test "a plan that changed all 21 antennas can be undone, on a phone" {
  set_time_limit(120s)
  tab = with_first_plan()
  tab.resize(360, 740)
  tilt_all_21(tab)
  tab.click(undo)
  expect rows_in(tab).size == 21 and not tab.overflows_horizontally(css("html"))
  tab.click("Cancel")
  expect logged_by(tab, [undo, "Apply 21 tilts"]).size == 22
  expect tilt_of(tab, "Quarry NW") == "11° down, turning to 6°"
  expect tilt_of(tab, "Westmere E") == "8° down, usually 8°"
}
