import test_tabs { css }
import ./driver { started_console }

with test_tabs

test "holding P down pauses the clock, and leaves it paused" {
  tab = started_console()
  tab.click("Play")
  tab.key_down("p")
  tab.key_repeat("p")
  tab.key_up("p")
  expect tab.count(css(".notice")) == 1
}
