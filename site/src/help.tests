import test_tabs { BrowserTab, css }
import ./driver { started_console }

with test_tabs

test "holding P down pauses the clock, and leaves it paused" {
  tab = started_console()
  tab.click("Play")
  tab.key_down("p")
  tab.key_repeat("p")
  tab.key_up("p")
  expect tab.count(css(".notice")) == 1
}

fn speed_and_help(tab: BrowserTab) -> (Text?, Int) {
  (tab.attribute(css(`header [aria-pressed="true"]`), "aria-label"), tab.count(css("dialog")))
}

test "a shortcut acts once, however long its key is held" {
  (tab, key) = (started_console(), commands[each(0..commands.size)].keys)
  untouched = speed_and_help(tab)
  tab.key_down(key)
  expect speed_and_help(tab) != untouched

  if tab.count(css("dialog")) > 0 { tab.click("Close") }
  tab.click("Pause")
  undone = speed_and_help(tab)
  tab.key_repeat(key)
  expect speed_and_help(tab) == undone
}

test "the help tells how to undo a plan" {
  tab = started_console()
  tab.click("Help")
  expect tab.has_text(css("dialog"), "Undo the last plan sends the antennas that it changed back")
}
