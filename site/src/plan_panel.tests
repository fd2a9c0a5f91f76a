// The figures here are the owner's, for Millbrook with seed 2.
import test_tabs { BrowserTab, css }
import ./driver {
  add_row, cells_of, expect_caveat, fade_out, figures, log_of, rows_in, run_for, run_until, set_row,
  slide, started_console, text_of, tilt_by_hand, with_suggestion,
}
import ./model/crowds { Crowds }
import ./model/equipment { Equipment }
import ./model/radio
import ./model/valley { Valley }

with test_tabs

test "gains and losses give people beside km²" {
  tab = with_suggestion(seed: 2)
  expect figures(tab, ".once_off") == "Gains 5.61 km², 133 people|Loses 0.96 km², under 1 person"
  expect figures(tab, ".right_away") == "Gains 1.02 km², 0 people|Loses 1.32 km², 3 people"
  expect figures(tab, "li.tower-quarry")
    == "Gains 1.10 km², 32 people|Loses 0.60 km², under 1 person"
}

test "the rows follow the total that's selected" {
  tab = with_suggestion(seed: 2)
  tab.click(css(".right_away input"))
  expect figures(tab, "li.tower-quarry") == "Gains 0.59 km², 0 people|Loses 0.94 km², 2 people"
  tab.click(css(".once_off input"))
  expect figures(tab, "li.tower-quarry").starts_with("Gains 1.10 km², 32 people")
}

// The first three cells of an antenna's line in the table.
fn people_under(tab: BrowserTab, id: Int) -> Text {
  tab.texts(css("tbody tr:nth-child({id + 1}) td"))[..3].join("|")
}

test "unticking Beacon Hill SW crowds Quarry NW, which warns and doesn't refuse" {
  tab = with_suggestion(seed: 2)
  expect text_of(tab, "#unserved") == "People with no service go from 134 to under 1."
  expect tab.count(css(".crowding, .crowd-mark")) == 0

  tab.click("Tilt Beacon Hill SW")
  expect figures(tab, ".once_off") == "Gains 3.36 km², 107 people|Loses 0.36 km², under 1 person"
  expect text_of(tab, "#unserved") == "People with no service go from 134 to 27."
  expect text_of(tab, ".crowding") == "Quarry NW would be crowded, with 131 people."
  expect tab.attribute(css(".crowd-mark"), "data-antenna") == "Quarry NW"
  tab.click("Antennas")
  expect people_under(tab, 14) == "Quarry NW|23|131" and text_of(tab, "td .crowded") == "131"
  expect [0, 1, 2].map(id => people_under(tab, id))
    == ["Millbrook NE|0|0", "Millbrook SE|0|0", "Millbrook W|0|0"]

  tab.click("Apply 1 tilt")
  expect log_of(tab).last() == "Quarry NW is tilting to 6°."
  expect tab.count(css(".crowd-mark")) == 0 and not tab.is_visible("People after")
}

test "the people follow the total that's selected, and the table sorts by them" {
  tab = with_suggestion(seed: 2)
  tab.click("Tilt Beacon Hill SW")
  tab.click("Antennas")
  tab.click("People after")
  expect people_under(tab, 20) == "Quarry NW|23|131"

  tab.click(css(".right_away input"))
  expect text_of(tab, "#unserved, .crowding") == "People with no service go from under 1 to 3."
  (valley, usual) = (Valley(), radio.settings_of(Equipment(:millbrook).antennas))
  var raised = copy usual
  raised[14].tilt = 6
  (before, after) = (Crowds(valley, usual).served, Crowds(valley, raised).served)
  for place, id in List.filled_by(21, id => id).sorted_by(id => after[id]) {
    expect people_under(tab, place)
      == "{name_of(id)}|{headcount_text(before[id])}|{headcount_text(after[id])}"
  }

  // The table is still whole once the column that it was sorted by has gone.
  tab.click("Go without")
  expect tab.count(css("tbody tr")) == 21
}

test "a row is added, set and removed, and the figures and the map follow" {
  tab = with_suggestion(seed: 2)
  suggested = text_of(tab, "aside .ground, #unserved")
  add_row(tab, "Larch Wood NE")
  expect rows_in(tab)[2] == "Larch Wood NE: From 11° to 11°"
    and tab.is_checked("Tilt Larch Wood NE")
  expect figures(tab, "li.tower-larch_wood") == "Gains 0.00 km², 0 people|Loses 0.00 km², 0 people"
  expect tab.is_visible("Apply 2 tilts")
  expect not tab.texts(css("#antenna-to-add option")).has("Larch Wood NE")

  set_row(tab, "Larch Wood NE", 0)
  expect figures(tab, "li.tower-larch_wood")
    == "Gains 0.58 km², under 1 person|Loses 1.56 km², 13 people"
  expect figures(tab, ".once_off") == "Gains 5.74 km², 131 people|Loses 2.07 km², 11 people"
  expect cells_of(tab, "path.lost").size == 207 and tab.is_visible("Apply 3 tilts")

  tab.click("Remove Larch Wood NE")
  expect text_of(tab, "aside .ground, #unserved") == suggested
  expect cells_of(tab, "path.lost").size == 96 and tab.is_visible("Apply 2 tilts")
  expect tab.texts(css("#antenna-to-add option")).has("Larch Wood NE")
}

test "a row that's unticked stays so when its tilt is set, and a plan can be emptied" {
  tab = with_suggestion(seed: 2)
  tab.click("Tilt Quarry NW")
  set_row(tab, "Quarry NW", 12)
  expect not tab.is_checked("Tilt Quarry NW") and tab.is_visible("Apply 1 tilt")
  for name in ["Beacon Hill SW", "Quarry NW"] { tab.click("Remove {name}") }
  expect tab.is_visible("This plan has no rows. Add an antenna to try a tilt.")
  expect tab.is_disabled("Apply 0 tilts") and tab.is_visible("Go without")
  expect text_of(tab, "#unserved") == "People with no service go from 134 to 134."
}

test "an empty suggestion takes a row, which starts where its motor is heading" {
  tab = with_suggestion(seed: 2)
  for button in ["Apply 2 tilts", "Suggest tilts"] { tab.click(button) }
  expect tab.is_focused("Carry on") and tab.is_disabled("Apply 0 tilts")
  add_row(tab, "Quarry NW")
  expect rows_in(tab) == ["Quarry NW: From 6° to 6°"] and tab.is_disabled("Apply 0 tilts")
  set_row(tab, "Quarry NW", 4)
  tab.click("Apply 1 tilt")
  expect log_of(tab).last() == "Quarry NW is tilting to 4°."
}

fn with_every_row() -> BrowserTab {
  tab = with_suggestion(seed: 2)
  for _ in 0..19 { add_row(tab, tab.texts(css("#antenna-to-add option"))[1]) }
  tab
}

test "the keyboard adds, sets and removes a row among 21, and never loses its place" {
  set_time_limit(120s)
  tab = with_every_row()
  expect rows_in(tab).size == 21 and tab.is_disabled("Add a row")
  tab.press_in("Remove Quarry NW", "enter")
  expect tab.is_focused("Degrees down for Millbrook NE")
  tab.press_in("Remove Westmere NW", "enter")
  expect tab.is_focused("Antenna to add")

  for key in ["down", "tab", "enter", "up"] { tab.press(key) }
  expect rows_in(tab)[19] == "Quarry NW: From 11° to 10°"
  for key in ["tab", "tab", "tab", "tab"] { tab.press(key) }
  expect tab.is_focused("Apply 2 tilts")
}

test "with 21 rows, the totals and Apply stay on a desk's screen, and it fits a phone" {
  set_time_limit(120s)
  tab = with_every_row()
  tab.resize(1280, 800)
  apply = tab.bounding_box("Apply 2 tilts")
  expect apply.y + apply.height < 800.0 and tab.bounding_box(css("h1")).y >= 0.0

  tab.resize(360, 740)
  for selector in ["html", "aside ul"] { expect not tab.overflows_horizontally(css(selector)) }
  tab.click("Remove Westmere SW")
  tab.click("Tilt Beacon Hill SW")
  tab.click("Apply 1 tilt")
  expect log_of(tab).last() == "Quarry NW is tilting to 6°."
}

test "the slider sets and ticks a suggested row, and 90.3 people aren't a crowd" {
  tab = with_suggestion(seed: 2)
  expect tab.value("Degrees down") == "1"
  if each(false, true) { tab.click("Tilt Quarry NW") }
  slide(tab, 0, antenna: "Quarry NW")
  expect rows_in(tab) == ["Beacon Hill SW: From 11° to 1°", "Quarry NW: From 11° to 0°"]
  expect figures(tab, ".once_off") == "Gains 5.45 km², 133 people|Loses 1.58 km², 4 people"
  expect tab.is_visible("Go without") and text_of(tab, "#antenna-tilt") == "11° down, usually 11°"
  tab.click("Antennas")
  expect people_under(tab, 14) == "Quarry NW|23|90"
  expect tab.count(css(".crowding, .crowd-mark, .crowded")) == 0
}

test "the slider opens a plan of one row, and Cancel leaves everything as it was" {
  tab = started_console(seed: 2)
  before = tab.screen()
  slide(tab, 12, antenna: "Beacon Hill N")
  expect rows_in(tab) == ["Beacon Hill N: From 4° to 12°"] and not tab.is_visible("Go without")
  expect figures(tab, "li") == "Gains 0.05 km², 0 people|Loses 2.81 km², 0 people"
  tab.click("Cancel")
  expect text_of(tab, "#antenna-tilt") == "4° down, usually 4°" and tab.value("Degrees down") == "4"
  expect text_of(tab, ".log span") == "The job at Millbrook has started."
  expect text_of(tab, "aside .primary") == "Suggest tilts"
  tab.type("Antenna", "Beacon Hill SW")
  expect tab.screen() == before
}

test "a tilt on the tower itself matters only while it's on" {
  tab = started_console(seed: 2)
  slide(tab, 0, antenna: "Millbrook NE")
  expect figures(tab, "li") == "Gains 0.00 km², 0 people|Loses 0.00 km², 0 people"
  tab.click(css(".right_away input"))
  expect figures(tab, "li") == "Gains 0.46 km², 0 people|Loses 0.28 km², under 1 person"

  // Sliding again keeps the total that was selected.
  slide(tab, 1)
  expect tab.is_checked(css(".right_away input"))
}

test "the slider keeps the keys and holds the clock, and applying its plan answers the advice" {
  tab = started_console(seed: 2)
  tab.press_in("Degrees down", "left")
  tab.press("left")
  expect tab.is_focused("Degrees down") and rows_in(tab) == ["Beacon Hill SW: From 11° to 9°"]
  run_for(tab, 30)
  expect text_of(tab, "#job-time, #antenna-tilt") == "0:00|11° down, usually 11°"
  tab.click("Apply 1 tilt")
  expect text_of(tab, ".advice").starts_with("The motors are turning.")

  // Each plan that's applied has its own line.
  tilt_by_hand(tab, 7)
  expect log_of(tab)[1..]
    == ["Beacon Hill SW is tilting to 9°.", "Beacon Hill SW is tilting to 7°."]
}

test "on a phone, the slider stays under the finger as its plan opens" {
  tab = started_console(seed: 2)
  tab.resize(360, 740)
  tab.focus("Degrees down")
  slider = tab.bounding_box("Degrees down")
  tab.point_at("Degrees down", slider.width * 0.9, slider.height / 2.0)
  tab.pointer_down()
  for along in [0.6, 0.1] {
    tab.point_at("Degrees down", slider.width * along, slider.height / 2.0)
  }

  tab.pointer_up()
  expect rows_in(tab) == ["Beacon Hill SW: From 11° to 1°"]
  expect tab.bounding_box("Degrees down").y.is_near(slider.y, 1.0)
}

test "an antenna that was picked to add, and then got a row from the slider, isn't added again" {
  tab = with_suggestion(seed: 2)
  tab.type("Antenna to add", "Larch Wood NE")
  slide(tab, 3, antenna: "Larch Wood NE")
  expect tab.is_disabled("Add a row") and tab.value("Antenna to add") == ""
  expect rows_in(tab)[2..] == ["Larch Wood NE: From 11° to 3°"]
}

test "just after an undo, a plan keeps its figures and says what they leave out" {
  tab = with_suggestion(seed: 2)
  expect_caveat(tab)
  tab.click("Apply 2 tilts")
  run_until(tab, ".advice", "Fade the tower")
  fade_out(tab)
  expect text_of(tab, "#job-time") == "3:59"
  tab.click("Undo the last plan")
  slide(tab, 10, antenna: "Beacon Hill SW")
  expect text_of(tab, "#unserved") == "People with no service go from 134 to 124."
  expect_caveat(tab)
}
