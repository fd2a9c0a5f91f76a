// What the log says.
import test_tabs { css }
import ./driver { log_of, number_in, slide, started_console, text_of }

with test_tabs

test "the log leaves out orders that change nothing, and a cut is an alarm only if it drops calls" {
  tab = started_console(seed: 2)
  for button in ["Restore the tilts", "Cut the power", "Cut the power"] { tab.click(button) }
  for button in ["Fade out", "Fade in", "Cut the power"] { tab.click(button) }
  expect log_of(tab) == [
    "The job at Millbrook has started.",
    "The power was cut, which dropped 53 calls.",
    "Millbrook is off the air.",
    "Millbrook is fading in.",
    "The power was cut, which dropped 0 calls.",
    "Millbrook is off the air.",
  ]

  expect text_of(tab, ".log .danger span") == "The power was cut, which dropped 53 calls."
}

test "the log has the newest first, and one line for a slider that's dragged" {
  tab = started_console()
  for degrees in [9, 7, 5] { slide(tab, degrees) }
  tab.click("Apply 1 tilt")
  calls = number_in(tab, "#tower-calls")
  tab.click("Cut the power")
  expect tab.texts(css(".log span")) == [
    "Millbrook is off the air.",
    "The power was cut, which dropped {calls} calls.",
    "Beacon Hill SW is tilting to 5°.",
    "The job at Millbrook has started.",
  ]
}
