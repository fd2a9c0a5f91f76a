// What's in view when a plan opens, and what has the focus.
import test_tabs { BrowserTab, css, role }
import ./driver {
  Scene, apply_suggestion, cut_until_failure, restart_in_banner, rows_in, set_scene, slide,
  started_console, text_of,
}

with test_tabs

// Whether every match is wholly in the window, and clear of the map.
fn is_in_view(tab: BrowserTab, target: Str, window_height: Int) -> Bool {
  map = tab.bounding_box(role(:region, "Map"))
  tab.bounding_boxes(target).all(box => {
    box.y >= 0.0 and box.y + box.height <= F64(window_height) and not box.overlaps(map)
  })
}

test "on a phone, the plan for the failure starts at its heading, and Apply is past every loss" {
  set_time_limit(120s)
  tab = started_console(seed: 2)
  tab.resize(375, 667)
  apply_suggestion(tab)
  cut_until_failure(tab)
  expect text_of(tab, "#job-time, .alarm b") == "6:15|Quarry NW has failed."
  for button in [restart_in_banner, "Suggest tilts"] { tab.click(button) }
  heading = role(:heading, "Suggested tilts")
  expect is_in_view(tab, heading, 667) and not tab.is_focused("Apply 4 tilts")

  targets = [heading, css("aside li"), css(".total"), "Apply 4 tilts"]
  tops = targets.flat_map(target => tab.bounding_boxes(target).map(box => box.y))
  expect targets.map(target => tab.count(target)) == [1, 4, 4, 1] and tops == tops.sorted()
  expect tab.texts(css(".total .loss"))[1] == "Loses 1.50 km², 27 people"
}

test "on a phone on its side, a suggestion starts at its heading" {
  tab = started_console(seed: 2)
  tab.resize(844, 390)
  tab.click("Suggest tilts")
  expect is_in_view(tab, role(:heading, "Suggested tilts"), 390)
}

test "on a phone, the slider keeps the focus, and an undo starts at its heading" {
  tab = started_console(seed: 2)
  tab.resize(375, 667)
  apply_suggestion(tab)
  slide(tab, 9)
  expect tab.is_focused("Degrees down") and is_in_view(tab, "Degrees down", 667)
  for button in ["Apply 1 tilt", "Undo the last plan"] { tab.click(button) }
  expect is_in_view(tab, role(:heading, "Undoing the last plan"), 667)
  expect rows_in(tab) == ["Beacon Hill SW: From 9° to 1°"]
}

// These lie on each side of the layout's breaks, and go down to less than any phone.
const windows: List<(Int, Int)> = [
  (160, 120), (160, 601), (240, 320), (320, 568), (320, 601), (375, 667), (390, 844), (599, 601),
  (599, 1200), (600, 601), (768, 1024), (844, 390), (900, 200), (900, 600), (1280, 500),
  (1280, 800),
]

test "in any window, a plan that a button opens starts above all of its losses" {
  set_time_limit(480s)
  tab = started_console(seed: 2)
  (opener, closer) = set_scene(tab, Scene.all[each(0..Scene.all.size)])
  for (width, height) in windows {
    tab.resize(width, height)

    // The keyboard can press a button that's been scrolled away from.
    for wheel in [0.0, 5000.0] {
      tab.focus(opener)
      tab.scroll_by(opener, 0.0, wheel)
      tab.press("enter")
      heading = css("aside h3:first-child")
      expect is_in_view(tab, heading, height)

      losses = tab.bounding_boxes(css("aside .loss"))
      (top, bottom) = (tab.bounding_box(heading).y, tab.bounding_box(css("aside .row")).y)
      expect losses.all(loss => loss.y > top)
      expect tab.bounding_boxes(css(".total")).all(total => total.y + total.height <= bottom)
      if not tab.is_focused(heading) {
        expect tab.is_focused(css("aside .primary"))
        expect is_in_view(tab, css(".total, aside .primary"), height)
      }

      tab.press_in(closer, "enter")
    }
  }
}
