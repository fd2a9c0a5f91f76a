// The figures here are the owner's, for Millbrook with seed 2.
import test_tabs { BrowserTab, css }
import ./driver { started_console, text_of }

with test_tabs

fn with_suggestion() -> BrowserTab {
  tab = started_console(seed: 2)
  tab.click("Suggest tilts")
  tab
}

fn figures(tab: BrowserTab, selector: Str) -> Text { text_of(tab, "{selector} .ground span") }

test "gains and losses give people beside km²" {
  tab = with_suggestion()
  expect figures(tab, ".once_off") == "Gains 5.61 km², 133 people|Loses 0.96 km², under 1 person"
  expect figures(tab, ".right_away") == "Gains 1.02 km², 0 people|Loses 1.32 km², 3 people"
  expect figures(tab, "li.tower-quarry")
    == "Gains 1.10 km², 32 people|Loses 0.60 km², under 1 person"
}

test "the rows follow the total that's selected" {
  tab = with_suggestion()
  tab.click(css(".right_away input"))
  expect figures(tab, "li.tower-quarry") == "Gains 0.59 km², 0 people|Loses 0.94 km², 2 people"
  tab.click(css(".once_off input"))
  expect figures(tab, "li.tower-quarry").starts_with("Gains 1.10 km², 32 people")
}
