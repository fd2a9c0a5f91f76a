// The job that README.md walks through, whose figures mustn't depend on how fast the reader is.
import test_tabs { BrowserTab }
import ./driver {
  apply_suggestion, close_and_report, figures, open_console, restart_in_banner, rows_in, run_for,
  run_until, text_of,
}

with test_tabs

fn press_after(tab: BrowserTab, seconds: Int, button: Str) {
  run_for(tab, seconds)
  tab.click(button)
}

test "README.md's example runs as shown, for a quick reader and for a slow one" {
  set_time_limit(480s)
  (tab, delay) = (open_console(seed: 2), each(0, 100))
  for button in ["Start the job", "Suggest tilts"] { press_after(tab, delay, button) }
  expect rows_in(tab) == ["Beacon Hill SW: From 11° to 1°", "Quarry NW: From 11° to 6°"]
  expect figures(tab, ".once_off") == "Gains 5.61 km², 133 people|Loses 0.96 km², under 1 person"
  tab.click("Apply 2 tilts")

  run_until(tab, ".advice", "Fade the tower")
  press_after(tab, delay, "Fade out")
  run_until(tab, ".advice", "safe to climb")
  press_after(tab, delay, "Send the crew up")
  run_until(tab, ".alarm", "Quarry NW has failed.")
  press_after(tab, delay, restart_in_banner)
  while not text_of(tab, ".advice").starts_with("The crew is down") {
    if text_of(tab, ".advice").contains("Ask for") {
      apply_suggestion(tab)
    } else {
      run_for(tab, 60)
    }
  }

  press_after(tab, delay, "Fade in")
  run_until(tab, "aside .primary", "Restore the tilts")
  press_after(tab, delay, "Restore the tilts")
  run_until(tab, "aside .primary", "Close the job")
  close_and_report(tab)
  expect text_of(tab, "dialog h2").starts_with("You lost")
}
