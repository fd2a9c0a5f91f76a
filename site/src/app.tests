// What has to hold on every screen.
import test_tabs { css, open_tab }
import ./driver { open_console, started_console, text_of }

with test_tabs

test "a double click on a suggestion's button gives no order to the panel that comes next" {
  tab = started_console()
  tab.click("Cut the power")
  for button in ["Suggest tilts", "Remove Beacon Hill SW"] { tab.click(button) }

  // This end of the button is where "Fade in" then appears.
  apply = tab.bounding_box("Apply 1 tilt")
  tab.point_at("Apply 1 tilt", 70.0, 20.0)
  tab.double_click("Apply 1 tilt")
  next = tab.bounding_box("Fade in")
  expect 0.0 < apply.x + 70.0 - next.x < next.width and 0.0 < apply.y + 20.0 - next.y < next.height
  expect text_of(tab, "#tower-state") == "Off the air" and tab.count(css(".log li")) == 4
  expect tab.count(css(".toast")) == 0
}

test "on every screen, whatever has a tooltip can be reached by Tab" {
  tab = open_console()
  for target in ["Timeline", "Antennas", "Side view", "Start the job", "Suggest tilts", "Help"] {
    tab.click(target)
    expect tab.count(css("[data-tip]"))
      == tab.count(css(`button[data-tip], [data-tip][tabindex="0"]`))
      > 0
  }
}

test "it fits a phone" {
  tab = started_console()
  tab.resize(360, 740)
  for target in ["Timeline", "Antennas", "Side view", "Suggest tilts"] {
    tab.click(target)
    expect not tab.overflows_horizontally(css("html"))
  }
}

test "random clicks and keys don't break it" {
  set_time_limit(120s)
  tab = open_tab("/")
  tab.set_frame_rate(2)
  tab.click("Start the job")
  tab.run_random_steps(80)
  expect tab.is_visible("Taking a Tower Offline")
}
