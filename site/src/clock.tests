// When the clock runs, when it's held, and when Fast ends.
import test_tabs { becomes_true, role, wait }
import ./driver {
  go_without, job_seconds, news_after_waiting, restart_in_banner, started_console, text_of,
  tilt_by_hand, with_suggestion,
}

with test_tabs

test "the keys pause and speed up the clock, and the help holds it" {
  tab = started_console()
  tab.press("p")
  wait(2s)
  tab.press("p")
  played = job_seconds(tab)
  expect 22 <= played <= 30
  tab.press("f")
  wait(2s)
  expect 90 <= job_seconds(tab) - played <= 120

  tab.press("?")
  held = job_seconds(tab)
  wait(2s)
  expect job_seconds(tab) == held and tab.is_visible(role(:dialog, "How it works"))
  tab.press("escape")
  wait(1s)
  expect job_seconds(tab) > held
}

test "the clock is held while a suggestion is open, and going without tilts nothing" {
  tab = with_suggestion()
  tab.click("Play")
  wait(3s)
  expect text_of(tab, "#job-time") == "0:00"
  tab.click("Go without")
  wait(3s)
  expect text_of(tab, "#job-time") != "0:00" and text_of(tab, "#interference") == "0.00 km²"
}

test "the fast speed ends when the tower is silent, though no suggestion was asked for" {
  tab = started_console()
  tab.click("Fade out")
  tab.click("Fast")
  expect becomes_true(5s, () => text_of(tab, "#tower-state") == "Off the air")
  expect tab.attribute("Play", "aria-pressed") == "true"
}

test "whichever advice is ignored, the fast speed ends just when the next order is due" {
  set_time_limit(120s)
  tab = started_console()
  if each(true, false) { go_without(tab) }
  tab.click("Fade out")
  expect news_after_waiting(tab) == "Millbrook is off the air."
  tab.click("Send the crew up")
  expect news_after_waiting(tab).starts_with("Beacon Hill SW failed")

  is_restarted = each(true, false)
  if is_restarted { tab.click(restart_in_banner) }
  if each(true, false) { go_without(tab) }
  tab.click("Call them down")
  expect news_after_waiting(tab).starts_with("The crew is on the ground")
  tab.click("Send the crew up")
  if is_restarted {
    expect news_after_waiting(tab) == "Beacon Hill SW is working again, and fading in."
    expect text_of(tab, ".advice").ends_with("Ask for a new plan.")
  }

  expect news_after_waiting(tab).starts_with("The crew is on the ground")
  tilt_by_hand(tab, 5)
  tab.click("Fade in")
  expect news_after_waiting(tab) == "Millbrook is at full power."
}
