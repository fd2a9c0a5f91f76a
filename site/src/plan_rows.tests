// Adding, setting, unticking and removing a plan's rows.
import test_tabs { BrowserTab, css }
import ./driver {
  add_row, cells_of, figures, log_of, rows_in, set_row, slide, started_console, text_of,
  tilt_by_hand, with_suggestion,
}

with test_tabs

test "a row is added, set and removed, and the figures and the map follow" {
  tab = with_suggestion(seed: 2)
  suggested = text_of(tab, "aside .ground, #unserved")
  add_row(tab, "Larch Wood NE")
  expect rows_in(tab)[2] == "Larch Wood NE: From 11° to 11°"
    and tab.is_checked("Tilt Larch Wood NE")
  expect figures(tab, "li.tower-larch_wood") == "Gains 0.00 km², 0 people|Loses 0.00 km², 0 people"
  expect tab.is_visible("Apply 2 tilts")
  expect not tab.texts(css("#antenna-to-add option")).has("Larch Wood NE")

  set_row(tab, "Larch Wood NE", 0)
  expect figures(tab, "li.tower-larch_wood")
    == "Gains 0.58 km², under 1 person|Loses 1.56 km², 13 people"
  expect figures(tab, ".once_off") == "Gains 5.74 km², 131 people|Loses 2.07 km², 11 people"
  expect cells_of(tab, "path.lost").size == 207 and tab.is_visible("Apply 3 tilts")

  tab.click("Remove Larch Wood NE")
  expect text_of(tab, "aside .ground, #unserved") == suggested
  expect cells_of(tab, "path.lost").size == 96 and tab.is_visible("Apply 2 tilts")
  expect tab.texts(css("#antenna-to-add option")).has("Larch Wood NE")
}

test "a row that's unticked stays so when its tilt is set, and a plan can be emptied" {
  tab = with_suggestion(seed: 2)
  tab.click("Tilt Quarry NW")
  set_row(tab, "Quarry NW", 12)
  expect not tab.is_checked("Tilt Quarry NW") and tab.is_visible("Apply 1 tilt")
  for name in ["Beacon Hill SW", "Quarry NW"] { tab.click("Remove {name}") }
  expect tab.is_visible("This plan has no rows. Add an antenna to try a tilt.")
  expect tab.is_disabled("Apply 0 tilts") and tab.is_visible("Go without")
  expect text_of(tab, "#unserved") == "People with no service go from 134 to 134."
}

test "a row starts from the tilt that was last asked for, which is what it's compared with" {
  tab = started_console()
  tilt_by_hand(tab, 5)
  slide(tab, 1)
  slide(tab, 6, antenna: "Quarry NW")
  expect rows_in(tab) == ["Beacon Hill SW: From 5° to 1°", "Quarry NW: From 11° to 6°"]
}

test "an empty suggestion takes a row, which starts where its motor is heading" {
  tab = with_suggestion(seed: 2)
  for button in ["Apply 2 tilts", "Suggest tilts"] { tab.click(button) }
  expect tab.is_focused("Carry on") and tab.is_disabled("Apply 0 tilts")
  add_row(tab, "Quarry NW")
  expect rows_in(tab) == ["Quarry NW: From 6° to 6°"] and tab.is_disabled("Apply 0 tilts")
  set_row(tab, "Quarry NW", 4)
  tab.click("Apply 1 tilt")
  expect log_of(tab).last() == "Quarry NW is tilting to 4°."
}

fn with_every_row() -> BrowserTab {
  tab = with_suggestion(seed: 2)
  for _ in 0..19 { add_row(tab, tab.texts(css("#antenna-to-add option"))[1]) }
  tab
}

test "the keyboard adds, sets and removes a row among 21, and never loses its place" {
  set_time_limit(120s)
  tab = with_every_row()
  expect rows_in(tab).size == 21 and tab.is_disabled("Add a row")
  tab.press_in("Remove Quarry NW", "enter")
  expect tab.is_focused("Degrees down for Millbrook NE")
  tab.press_in("Remove Westmere NW", "enter")
  expect tab.is_focused("Antenna to add")

  for key in ["down", "tab", "enter", "up"] { tab.press(key) }
  expect rows_in(tab)[19] == "Quarry NW: From 11° to 10°"
  for key in ["tab", "tab", "tab", "tab"] { tab.press(key) }
  expect tab.is_focused("Apply 2 tilts")
}

test "with 21 rows, the totals and Apply stay on a desk's screen, and it fits a phone" {
  set_time_limit(120s)
  tab = with_every_row()
  tab.resize(1280, 800)
  apply = tab.bounding_box("Apply 2 tilts")
  expect apply.y + apply.height < 800.0 and tab.bounding_box(css("h1")).y >= 0.0

  tab.resize(360, 740)
  for selector in ["html", "aside ul"] { expect not tab.overflows_horizontally(css(selector)) }
  tab.click("Remove Westmere SW")
  tab.click("Tilt Beacon Hill SW")
  tab.click("Apply 1 tilt")
  expect log_of(tab).last() == "Quarry NW is tilting to 6°."
}
