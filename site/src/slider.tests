// Planning a tilt with the side view's slider.
import test_tabs
import ./driver {
  cells_of, figures, log_of, rows_in, run_for, slide, started_console, text_of, tilt_by_hand,
  with_suggestion,
}
import ./model/equipment { Equipment }
import ./model/forecast { Forecast }
import ./model/plan { Row }
import ./model/valley { Valley }
import ./wording

with test_tabs

test "the slider opens a plan of one row, and Cancel leaves everything as it was" {
  tab = started_console(seed: 2)
  before = tab.screen()
  slide(tab, 12, antenna: "Beacon Hill N")
  expect rows_in(tab) == ["Beacon Hill N: From 4° to 12°"] and not tab.is_visible("Go without")
  expect figures(tab, "li") == "Gains 0.05 km², 0 people|Loses 2.81 km², 0 people"
  tab.click("Cancel")
  expect text_of(tab, "#antenna-tilt") == "4° down, usually 4°" and tab.value("Degrees down") == "4"
  expect text_of(tab, ".log span") == "The job at Millbrook has started."
  expect text_of(tab, "aside .primary") == "Suggest tilts"
  tab.type("Antenna", "Beacon Hill SW")
  expect tab.screen() == before
}

test "the slider keeps the keys and holds the clock, and applying its plan answers the advice" {
  tab = started_console(seed: 2)
  tab.press_in("Degrees down", "left")
  tab.press("left")
  expect tab.is_focused("Degrees down") and rows_in(tab) == ["Beacon Hill SW: From 11° to 9°"]
  run_for(tab, 30)
  expect text_of(tab, "#job-time, #antenna-tilt") == "0:00|11° down, usually 11°"
  tab.click("Apply 1 tilt")
  expect text_of(tab, ".advice").starts_with("The motors are turning.")

  // Each plan that's applied has its own line.
  tilt_by_hand(tab, 7)
  expect log_of(tab)[1..]
    == ["Beacon Hill SW is tilting to 9°.", "Beacon Hill SW is tilting to 7°."]
}

test "on a phone, the slider stays under the finger as its plan opens" {
  tab = started_console(seed: 2)
  tab.resize(360, 740)
  tab.focus("Degrees down")
  slider = tab.bounding_box("Degrees down")
  tab.point_at("Degrees down", slider.width * 0.9, slider.height / 2.0)
  tab.pointer_down()
  for along in [0.6, 0.1] {
    tab.point_at("Degrees down", slider.width * along, slider.height / 2.0)
  }

  tab.pointer_up()
  expect rows_in(tab) == ["Beacon Hill SW: From 11° to 1°"]
  expect tab.bounding_box("Degrees down").y.is_near(slider.y, 1.0)
}

test "an open suggestion is worked out again when the slider adds a row for another antenna" {
  tab = with_suggestion()
  slide(tab, 0, antenna: "Raven Crag SE")

  rows = [(7, 1), (14, 6), (4, 0)].map(((antenna, tilt)) => Row { antenna, tilt })
  expected = Forecast(Valley(), Equipment(:millbrook), rows, :once_off).totals[:once_off]
  expect text_of(tab, ".once_off .loss")
    == "Loses {wording.area_text(expected.lost.size)}, {wording.people_text(expected.people_lost)}"
  expect cells_of(tab, "path.lost") == expected.lost
}

test "an antenna that was picked to add, and then got a row from the slider, isn't added again" {
  tab = with_suggestion(seed: 2)
  tab.type("Antenna to add", "Larch Wood NE")
  slide(tab, 3, antenna: "Larch Wood NE")
  expect tab.is_disabled("Add a row") and tab.value("Antenna to add") == ""
  expect rows_in(tab)[2..] == ["Larch Wood NE: From 11° to 3°"]
}
