// Where the page is scrolled to, and what has the focus, when a plan opens.
import test_tabs { BrowserTab, css, role }
import ./driver { apply_suggestion, cut_until_failure, rows_in, started_console, text_of }

with test_tabs

// Whether every match is wholly in the window, and clear of the map.
fn is_in_view(tab: BrowserTab, target: Str, window_height: Int) -> Bool {
  map = tab.bounding_box(role(:region, "Map"))
  tab.bounding_boxes(target).all(box => {
    box.y >= 0.0 and box.y + box.height <= F64(window_height) and not box.overlaps(map)
  })
}

test "on a phone, the plan for the failure starts at its heading, and Apply is past every loss" {
  set_time_limit(120s)
  tab = started_console(seed: 2)
  tab.resize(375, 667)
  cut_until_failure(tab)
  expect text_of(tab, "#job-time, .alarm b") == "6:15|Quarry NW has failed."
  for button in ["Restart it", "Suggest tilts"] { tab.click(button) }
  heading = role(:heading, "Suggested tilts")
  expect is_in_view(tab, heading, 667) and not tab.is_focused("Apply 4 tilts")

  targets = [heading, css("aside li"), css(".total"), "Apply 4 tilts"]
  tops = targets.flat_map(target => tab.bounding_boxes(target).map(box => box.y))
  expect targets.map(target => tab.count(target)) == [1, 4, 4, 1] and tops == tops.sorted()
  expect tab.texts(css(".total .loss"))[1] == "Loses 1.50 km², 27 people"
}

test "on a phone on its side, a suggestion starts at its heading" {
  tab = started_console(seed: 2)
  tab.resize(844, 390)
  tab.click("Suggest tilts")
  expect is_in_view(tab, role(:heading, "Suggested tilts"), 390)
}

test "on a phone, the slider keeps the focus, and an undo starts at its heading" {
  tab = started_console(seed: 2)
  tab.resize(375, 667)
  apply_suggestion(tab)
  tab.type("Degrees down", "9")
  expect tab.is_focused("Degrees down") and is_in_view(tab, "Degrees down", 667)
  for button in ["Apply 1 tilt", "Undo the last plan"] { tab.click(button) }
  expect is_in_view(tab, role(:heading, "Undoing the last plan"), 667)
  expect rows_in(tab) == ["Beacon Hill SW: From 9° to 1°"]
}
