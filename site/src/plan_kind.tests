// How the kinds of plan differ in their words and buttons, and how an edit turns one into another.
import test_tabs { BrowserTab, css }
import ./driver {
  add_row, apply_suggestion, log_of, set_row, slide, started_console, text_of, tilt_by_hand,
}

with test_tabs

fn heading_and_buttons(tab: BrowserTab) -> Text {
  text_of(tab, "#plan-heading, #plan-buttons button")
}

test "an undo is a new plan while a row is changed, and an undo again once it's changed back" {
  tab = started_console(seed: 2)
  apply_suggestion(tab)
  tilt_by_hand(tab, 9, antenna: "Beacon Hill SW")
  lines_before = log_of(tab).size
  tab.click("Undo the last plan")
  set_row(tab, "Beacon Hill SW", 3)
  expect heading_and_buttons(tab) == "Your tilts|Apply 1 tilt|Cancel"
  expect text_of(tab, "aside p")
    .starts_with("An undo to tilts that aren't the usual ones waits for Apply.")

  set_row(tab, "Beacon Hill SW", 1)
  expect heading_and_buttons(tab) == "Undoing the last plan|Apply 1 tilt|Cancel"
  tab.click("Apply 1 tilt")
  expect log_of(tab)[lines_before..]
    == ["The last plan was undone.", "Beacon Hill SW is tilting to 1°."]
  expect tab.is_disabled("Undo the last plan")
}

test "an empty suggestion says to carry on only while it has no rows" {
  tab = started_console(seed: 2)
  apply_suggestion(tab)
  tab.click("Suggest tilts")
  add_row(tab, "Quarry NW")
  expect heading_and_buttons(tab) == "Suggested tilts|Apply 0 tilts|Go without"
  expect not tab.has_text(css("aside"), "No tilt would win back enough to be worth it.")

  tab.click("Remove Quarry NW")
  expect heading_and_buttons(tab) == "Suggested tilts|Apply 0 tilts|Carry on"
  expect tab.has_text(css("aside"), "No tilt would win back enough to be worth it.")
  expect not tab.has_text(css("aside"), "This plan has no rows.")
  expect text_of(tab, "aside .primary") == "Carry on"
}

test "the slider's plan stays open with no rows, and Cancel doesn't answer the advice" {
  tab = started_console(seed: 2)
  slide(tab, 5, antenna: "Beacon Hill SW")
  tab.click("Remove Beacon Hill SW")
  expect heading_and_buttons(tab) == "Your tilts|Apply 0 tilts|Cancel"
  expect tab.is_visible("This plan has no rows. Add an antenna to try a tilt.")
  expect tab.is_disabled("Apply 0 tilts")
  tab.click("Cancel")
  expect tab.count(css(".done")) == 0 and text_of(tab, "aside .primary") == "Suggest tilts"
}
