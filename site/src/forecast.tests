// The ground and the people that a plan says it will gain and lose, in figures and on the map, and
// that it comes true.
import test_tabs { BrowserTab, css }
import ./driver {
  Scene, cells_of, cut_until_failure, fade_in, fade_out, figures, go_without, job_seconds,
  restart_in_banner, rows_in, run_for, run_until, set_scene, slide, started_console, text_of,
  tilt_by_hand, with_suggestion,
}
import ./model/equipment { Equipment, Order }
import ./model/forecast { Forecast, GroundChange }
import ./model/grid { Cell }
import ./model/plan { Row }
import ./model/suggestion
import ./model/valley { Valley }
import ./wording { area_text, people_text }

with test_tabs

fn in_words(change: GroundChange) -> Text {
  "Gains {area_text(change.gained.size)}, {people_text(change.people_gained)}|"
    + "Loses {area_text(change.lost.size)}, {people_text(change.people_lost)}"
}

fn expect_on_map(tab: BrowserTab, change: GroundChange) {
  expect cells_of(tab, "path.gained") == change.gained
  expect cells_of(tab, "path.lost") == change.lost
  expect tab.is_visible(css("path.gained")) and tab.is_visible(css("path.lost"))
}

fn new_trouble(tab: BrowserTab) -> List<List<Cell>> {
  [cells_of(tab, ".holes"), cells_of(tab, "path.interference")]
}

test "each tilt and each total shows its loss beside its gain, in figures and on the map" {
  tab = with_suggestion()
  expected = suggestion.suggest(Valley(), Equipment(:millbrook))
  expect rows_in(tab) == ["Beacon Hill SW: From 11° to 1°", "Quarry NW: From 11° to 6°"]
  expect text_of(tab, "li .ground span") == expected.each_row.map(in_words).join("|")
  expect text_of(tab, ".once_off .ground span") == in_words(expected.totals[:once_off])
  expect text_of(tab, ".right_away .ground span") == in_words(expected.totals[:right_away])
  expect_on_map(tab, expected.totals[:once_off])

  tab.click(css(".right_away input"))
  expect_on_map(tab, expected.totals[:right_away])

  // With the tower still on, the ground that's lost is all the new trouble that there is.
  trouble = cells_of(tab, ".holes") + cells_of(tab, "path.interference")
  expect trouble.sorted() == expected.totals[:right_away].lost
}

test "gains and losses give people beside km²" {
  tab = with_suggestion(seed: 2)
  expect figures(tab, ".once_off") == "Gains 5.61 km², 133 people|Loses 0.96 km², under 1 person"
  expect figures(tab, ".right_away") == "Gains 1.02 km², 0 people|Loses 1.32 km², 3 people"
  expect figures(tab, "li.tower-quarry")
    == "Gains 1.10 km², 32 people|Loses 0.60 km², under 1 person"
}

test "the rows follow the total that's selected" {
  tab = with_suggestion(seed: 2)
  tab.click(css(".right_away input"))
  expect figures(tab, "li.tower-quarry") == "Gains 0.59 km², 0 people|Loses 0.94 km², 2 people"
  tab.click(css(".once_off input"))
  expect figures(tab, "li.tower-quarry").starts_with("Gains 1.10 km², 32 people")
}

test "a row that's unticked leaves the total, and isn't applied" {
  tab = with_suggestion()
  tab.click("Tilt Beacon Hill SW")
  quarry_alone =
    Forecast(Valley(), Equipment(:millbrook), [Row { antenna: 14, tilt: 6 }], :once_off)
  expect text_of(tab, ".once_off .ground span") == in_words(quarry_alone.totals[:once_off])
  tab.click("Apply 1 tilt")
  tab.click("Suggest tilts")
  expect rows_in(tab) == ["Beacon Hill SW: From 11° to 1°"]
  tab.click("Tilt Beacon Hill SW")
  expect tab.is_disabled("Apply 0 tilts")
}

test "a row that's unticked still shows its loss, and the other rows no longer count on it" {
  tab = with_suggestion()
  tab.click("Tilt Quarry NW")
  one_unticked = [Row { antenna: 7, tilt: 1 }, Row { antenna: 14, tilt: 6, is_ticked: false }]
  expected = Forecast(Valley(), Equipment(:millbrook), one_unticked, :once_off)
  expect tab.is_checked("Tilt Beacon Hill SW") and not tab.is_checked("Tilt Quarry NW")
  expect text_of(tab, "li .ground span") == expected.each_row.map(in_words).join("|")
  expect_on_map(tab, expected.totals[:once_off])
}

test "a tilt on the tower itself matters only while it's on" {
  tab = started_console(seed: 2)
  slide(tab, 0, antenna: "Millbrook NE")
  expect figures(tab, "li") == "Gains 0.00 km², 0 people|Loses 0.00 km², 0 people"
  tab.click(css(".right_away input"))
  expect figures(tab, "li") == "Gains 0.46 km², 0 people|Loses 0.28 km², under 1 person"

  // Sliding again keeps the total that was selected.
  slide(tab, 1)
  expect tab.is_checked(css(".right_away input"))
}

test "each network that the tilts will meet has one total, in figures and on the map" {
  set_time_limit(120s)
  (tab, valley) = (with_suggestion(), Valley())
  expect text_of(tab, ".total .what") == "With Millbrook off|As things are now"
  tab.click("Go without")
  cut_until_failure(tab)
  expect text_of(tab, ".alarm b") == "Beacon Hill SW has failed."
  tab.click("Suggest tilts")
  expect tab.texts(css(".total .what")) == [
    "With Millbrook off",
    "With Millbrook off, after the restart",
    "With Millbrook back on",
    "With every antenna back on",
  ]

  var equipment = Equipment(:millbrook)
  equipment.obey(:cut_power)
  equipment.break_down(7)
  for outlook, change in suggestion.suggest(valley, equipment).totals {
    expect text_of(tab, ".{outlook.name} .ground span") == in_words(change)
    tab.click(css(".{outlook.name} input"))
    expect_on_map(tab, change)
  }
}

test "partway through a fade, the ground is forecast at the power that the tower has left" {
  (tab, valley) = (started_console(), Valley())
  tab.click("Fade out")
  run_for(tab, 30)
  tab.click("Suggest tilts")

  var equipment = Equipment(:millbrook)
  equipment.obey(:fade_out)
  for now in 2..=job_seconds(tab) + 1 { equipment.tick(now) }
  expected = suggestion.suggest(valley, equipment)
  expect expected.totals[:right_away]
    != suggestion.suggest(valley, Equipment(:millbrook)).totals[:right_away]
  expect text_of(tab, ".right_away .ground span") == in_words(expected.totals[:right_away])

  // Each new suggestion opens on the view with the tower off.
  tab.click(css(".right_away input"))
  tab.click("Go without")
  tab.click("Suggest tilts")
  expect_on_map(tab, expected.totals[:once_off])
}

test "the forecast comes true once the tilts are made and the tower is off" {
  tab = with_suggestion()
  promised = new_trouble(tab)
  tab.click("Apply 2 tilts")
  expect tab.count(css("path.lost")) == 0
  tab.click("Cut the power")
  run_for(tab, 70)
  expect new_trouble(tab) == promised
  expect not promised[1].is_empty()
}

test "after the failure, each of four tilts shows its own ground, and the forecast comes true" {
  set_time_limit(120s)
  (tab, valley) = (with_suggestion(seed: 2), Valley())
  tab.click("Apply 2 tilts")
  cut_until_failure(tab)
  expect text_of(tab, ".alarm b") == "Quarry NW has failed."
  tab.click("Suggest tilts")

  var equipment = Equipment(:millbrook)
  for order in [Order.tilt(7, 1), :tilt(14, 6), :cut_power] { equipment.obey(order) }
  equipment.break_down(14)
  expected = suggestion.suggest(valley, equipment)
  expect text_of(tab, "li .what b") == "Raven Crag SE|Larch Wood NE|Quarry S|Beacon Hill SW"
  expect text_of(tab, "li .ground span") == expected.each_row.map(in_words).join("|")
  expect tab.count(css(".right_away")) == 0
  expect_on_map(tab, expected.totals[:once_off])
  expect tab.count(css(".alarm, .notice")) == 0

  promised = new_trouble(tab)
  tab.click("Apply 4 tilts")
  run_for(tab, 80)
  expect new_trouble(tab) == promised and tab.count(css(".alarm, .notice")) == 2
}

test "the forecast for a tower that's still on comes true, though a motor was turning" {
  tab = started_console()
  tilt_by_hand(tab, 0, antenna: "Raven Crag SE")
  tab.click("Suggest tilts")
  tab.click(css(".right_away input"))
  promised = new_trouble(tab)
  tab.click(css("aside .primary"))
  run_for(tab, 80)
  expect new_trouble(tab) == promised
  expect not promised[1].is_empty()
}

// The new trouble that the map forecasts for each total in turn.
fn every_forecast(tab: BrowserTab) -> List<List<List<Cell>>> {
  var forecasts = List<List<List<Cell>>>()
  for place in 1..=tab.count(css(".total")) {
    tab.click(css(".total:nth-of-type({place}) input"))
    forecasts.push(new_trouble(tab))
  }

  forecasts
}

test "tilts that are suggested during a restart show what they lose once it's over" {
  set_time_limit(120s)
  tab = with_suggestion()
  tab.click("Apply 2 tilts")
  cut_until_failure(tab)
  expect text_of(tab, ".alarm b") == "Beacon Hill SW has failed."
  tab.click(restart_in_banner)
  tab.click("Suggest tilts")
  promised = every_forecast(tab)
  tab.click("Apply 5 tilts")
  run_until(tab, ".advice", "Ask for a new plan")
  go_without(tab)
  run_until(tab, ".advice", "The crew is down")
  expect promised.has(new_trouble(tab))

  fade_in(tab)
  expect promised.has(new_trouble(tab))
}

test "tilts that are suggested during a fade in show what they lose at full power" {
  tab = started_console()
  for button in ["Cut the power", "Fade in", "Suggest tilts"] { tab.click(button) }
  promised = every_forecast(tab)
  tab.click("Apply 2 tilts")
  run_until(tab, "#power", "Full")
  expect promised.has(new_trouble(tab))
}

// The open plan says what its figures leave out, after all of its totals and just before Apply.
fn expect_caveat(tab: BrowserTab) {
  parts = tab.texts(css("aside .total, aside p, aside .row button")).reversed()
  expect parts[1].starts_with("Apply")
  expect parts[2]
    == "Before and after are both for where the motors stop. "
      + "More can be lost while they turn, or during a fade."
}

test "every kind of plan says what its figures leave out, as it opens and once it's edited" {
  set_time_limit(120s)
  tab = started_console(seed: 2)
  (opener, _) = set_scene(tab, Scene.all[each(0..Scene.all.size)])
  tab.click(opener)
  expect_caveat(tab)
  slide(tab, 4)
  expect_caveat(tab)
}

test "just after an undo, a plan keeps its figures and says what they leave out" {
  tab = with_suggestion(seed: 2)
  expect_caveat(tab)
  tab.click("Apply 2 tilts")
  run_until(tab, ".advice", "Fade the tower")
  fade_out(tab)
  expect text_of(tab, "#job-time") == "3:59"
  tab.click("Undo the last plan")
  slide(tab, 10, antenna: "Beacon Hill SW")
  expect text_of(tab, "#unserved") == "People with no service go from 134 to 124."
  expect_caveat(tab)
}
