// How the page tells of the failure.
import test_tabs { becomes_true, css }
import ./driver { cut_and_climb, job_seconds, restart_in_banner, started_console, text_of }

with test_tabs

test "the failure raises an alarm, ends the fast speed, and clears after a restart" {
  tab = started_console()
  cut_and_climb(tab)
  tab.click("Fast")
  expect becomes_true(20s, () => tab.is_visible(restart_in_banner))
  expect tab.attribute("Play", "aria-pressed") == "true"
  expect tab.count(css(".petal.broken")) == 1
  expect text_of(tab, ".alarm p") == "Beacon Hill SW has failed. It dropped 3 calls."

  // The crew climbed for 100 seconds, and the repair takes 1,000.
  expect text_of(tab, "#repaired") == "{(job_seconds(tab) - 100) / 10}%"
  tab.click(restart_in_banner)
  expect text_of(tab, ".alarm").ends_with("is restarting. 8:00 to go.")
  tab.click("Fast")
  expect becomes_true(9s, () => tab.count(css(".alarm, .petal.broken")) == 0)
}
