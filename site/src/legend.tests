import test_tabs { role, wait }
import ./driver { open_console }

with test_tabs

test "the keyboard can ask what a hole is" {
  tab = open_console()
  tab.focus("Zoom in")
  var tips = List<Text>()
  for _ in 0..9 {
    tab.press("tab")
    wait(400ms)
    tips.append(tab.texts(role(:tooltip)))
  }

  expect tips.has("This usually has service, but now no antenna is strong enough.")
}
