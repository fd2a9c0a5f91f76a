import test_tabs { css, open_tab }
import ./coverage
import ./drawings { cells_inside }
import ./equipment { Equipment }
import ./radio
import ./valley { Valley }

test "the map shows the holes and the interference where they are" with test_tabs {
  tab = open_tab("/")
  heard = coverage.survey(Valley().radio, radio.settings_of(Equipment(:millbrook).antennas))
  holes = cells_inside(tab.attribute(css("path.holes"), "d") else "")
  expect holes.size == heard.count(it => it.service() == :hole)
  expect holes.all(cell => heard[cell].service() == :hole)
  jammed = cells_inside(tab.attribute(css("path.interference"), "d") else "")
  expect jammed.size == heard.count(it => it.service() == :interference)
  expect jammed.all(cell => heard[cell].service() == :interference)
}
