import test_tabs { css, open_tab, role, wait }
import ./driver {
  cut_and_climb, go_without, job_seconds, number_in, open_console, started_console, text_of,
}

with test_tabs

test "the keys pause and speed up the clock, and the help holds it" {
  tab = started_console()
  tab.press("p")
  wait(2s)
  tab.press("p")
  played = job_seconds(tab)
  expect 22 <= played <= 30
  tab.press("f")
  wait(2s)
  expect 90 <= job_seconds(tab) - played <= 120

  tab.press("?")
  held = job_seconds(tab)
  wait(2s)
  expect job_seconds(tab) == held and tab.is_visible(role(:dialog, "How it works"))
  tab.press("escape")
  wait(1s)
  expect job_seconds(tab) > held
}

test "starting over asks first, and then leaves nothing of the old job behind" {
  tab = started_console()
  tab.click("Cut the power")
  go_without(tab)
  tab.click("Play")
  tab.click("Start over")
  asked_at = job_seconds(tab)
  wait(2s)
  expect job_seconds(tab) == asked_at
  tab.click("Keep going")
  expect number_in(tab, "#dropped") > 0

  tab.click("Suggest tilts")
  tab.click("Start over")
  tab.click("Give it up")
  expect text_of(tab, "#dropped, #tower-state, #holes") == "0|0.00 km²|On the air"
  tab.click("Start the job")
  expect tab.is_visible("Suggest tilts") and tab.count(css("path.lost")) == 0
}

test "a reload gives up the job without asking" {
  tab = started_console()
  cut_and_climb(tab)
  tab.reload()
  expect tab.browser_messages().is_empty() and tab.is_visible("Start the job")
  expect text_of(tab, "#dropped, #tower-state") == "0|On the air"
}

test "a double click on a suggestion's button gives no order to the panel that comes next" {
  tab = started_console()
  tab.click("Cut the power")
  for button in ["Suggest tilts", "Remove Beacon Hill SW"] { tab.click(button) }

  // This end of the button is where "Fade in" then appears.
  apply = tab.bounding_box("Apply 1 tilt")
  tab.point_at("Apply 1 tilt", 70.0, 20.0)
  tab.double_click("Apply 1 tilt")
  next = tab.bounding_box("Fade in")
  expect 0.0 < apply.x + 70.0 - next.x < next.width and 0.0 < apply.y + 20.0 - next.y < next.height
  expect text_of(tab, "#tower-state") == "Off the air" and tab.count(css(".log li")) == 4
  expect tab.count(css(".toast")) == 0
}

test "on every screen, whatever has a tooltip can be reached by Tab" {
  tab = open_console()
  for target in ["Timeline", "Antennas", "Side view", "Start the job", "Suggest tilts", "Help"] {
    tab.click(target)
    expect tab.count(css("[data-tip]"))
      == tab.count(css(`button[data-tip], [data-tip][tabindex="0"]`))
      > 0
  }
}

test "it fits a phone" {
  tab = started_console()
  tab.resize(360, 740)
  for target in ["Timeline", "Antennas", "Side view", "Suggest tilts"] {
    tab.click(target)
    expect not tab.overflows_horizontally(css("html"))
  }
}

test "random clicks and keys don't break it" {
  set_time_limit(120s)
  tab = open_tab("/")
  tab.set_frame_rate(2)
  tab.click("Start the job")
  tab.run_random_steps(80)
  expect tab.is_visible("Taking a Tower Offline")
}
