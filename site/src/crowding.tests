// How many people a plan leaves to each antenna, and its warning when that's too many.
import test_tabs { BrowserTab, css }
import ./driver { figures, log_of, rows_in, slide, text_of, with_suggestion }
import ./model/crowds { Crowds }
import ./model/equipment { Equipment }
import ./model/radio
import ./model/towers { name_of }
import ./model/valley { Valley }
import ./wording { headcount_text }

with test_tabs

// The first three cells of an antenna's line in the table.
fn people_under(tab: BrowserTab, id: Int) -> Text {
  tab.texts(css("tbody tr:nth-child({id + 1}) td"))[..3].join("|")
}

test "unticking Beacon Hill SW crowds Quarry NW, which warns and doesn't refuse" {
  tab = with_suggestion(seed: 2)
  expect text_of(tab, "#unserved") == "People with no service go from 134 to under 1."
  expect tab.count(css(".crowding, .crowd-mark")) == 0

  tab.click("Tilt Beacon Hill SW")
  expect figures(tab, ".once_off") == "Gains 3.36 km², 107 people|Loses 0.36 km², under 1 person"
  expect text_of(tab, "#unserved") == "People with no service go from 134 to 27."
  expect text_of(tab, ".crowding") == "Quarry NW would be crowded, with 131 people."
  expect tab.attribute(css(".crowd-mark"), "data-antenna") == "Quarry NW"
  tab.click("Antennas")
  expect people_under(tab, 14) == "Quarry NW|23|131" and text_of(tab, "td .crowded") == "131"
  expect [0, 1, 2].map(id => people_under(tab, id))
    == ["Millbrook NE|0|0", "Millbrook SE|0|0", "Millbrook W|0|0"]

  tab.click("Apply 1 tilt")
  expect log_of(tab).last() == "Quarry NW is tilting to 6°."
  expect tab.count(css(".crowd-mark")) == 0 and not tab.is_visible("People after")
}

test "the people follow the total that's selected, and the table sorts by them" {
  tab = with_suggestion(seed: 2)
  tab.click("Tilt Beacon Hill SW")
  tab.click("Antennas")
  tab.click("People after")
  expect people_under(tab, 20) == "Quarry NW|23|131"

  tab.click(css(".right_away input"))
  expect text_of(tab, "#unserved, .crowding") == "People with no service go from under 1 to 3."
  (valley, usual) = (Valley(), radio.settings_of(Equipment(:millbrook).antennas))
  var raised = copy usual
  raised[14].tilt = 6
  (before, after) = (Crowds(valley, usual).served, Crowds(valley, raised).served)
  for place, id in List.filled_by(21, id => id).sorted_by(id => after[id]) {
    expect people_under(tab, place)
      == "{name_of(id)}|{headcount_text(before[id])}|{headcount_text(after[id])}"
  }

  // The table is still whole once the column that it was sorted by has gone.
  tab.click("Go without")
  expect tab.count(css("tbody tr")) == 21
}

test "the slider sets and ticks a suggested row, and 90.3 people aren't a crowd" {
  tab = with_suggestion(seed: 2)
  expect tab.value("Degrees down") == "1"
  if each(false, true) { tab.click("Tilt Quarry NW") }
  slide(tab, 0, antenna: "Quarry NW")
  expect rows_in(tab) == ["Beacon Hill SW: From 11° to 1°", "Quarry NW: From 11° to 0°"]
  expect figures(tab, ".once_off") == "Gains 5.45 km², 133 people|Loses 1.58 km², 4 people"
  expect tab.is_visible("Go without") and text_of(tab, "#antenna-tilt") == "11° down, usually 11°"
  tab.click("Antennas")
  expect people_under(tab, 14) == "Quarry NW|23|90"
  expect tab.count(css(".crowding, .crowd-mark, .crowded")) == 0
}
