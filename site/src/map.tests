import test_tabs { wait }
import ./drawings { pieces_of }
import ./driver { cells_of, model_job, number_in, open_console, path_of, run_for, text_of }
import ./model/coverage
import ./model/radio
import ./model/valley { Valley }

with test_tabs

test "on an ordinary day, the map shows each tower's ground and no new trouble" {
  (tab, valley) = (open_console(), Valley())
  heard = coverage.survey(valley.radio, radio.settings_of(model_job(valley).equipment().antennas))
  expect cells_of(tab, ".usual-gaps") == grid.cells_where(cell => heard[cell].service() != :clear)
  expect cells_of(tab, ".territory.tower-quarry") == grid.cells_where(cell => {
    heard[cell].service() == :clear and 12 <= heard[cell].strongest <= 14
  })

  expect text_of(tab, "#holes, #interference") == "0.00 km²|0.00 km²"
}

test "each call is drawn once, and linked to the tower that carries it" {
  (tab, valley) = (open_console(), Valley())
  job = model_job(valley)
  for tower in Tower.all {
    links = pieces_of(path_of(tab, ".tower-{tower.name} .links"))
    expect links.size == job.calls_on(tower)
    expect links.all(link => link[1] == grid.point(tower.x, tower.y))
    expect text_of(tab, ".mast.tower-{tower.name} text") == "{tower.label} {links.size}"
  }

  calls = number_in(tab, "#calls-now")
  expect calls == job.traffic.network.exchange.carriers.size
  others = pieces_of(path_of(tab, ".idle") + path_of(tab, ".cut-off"))
  expect calls + others.size == valley.journeys.size
}

test "the phones move while the clock runs, and stand still while it's paused" {
  tab = open_console()
  start = path_of(tab, ".idle")
  wait(2s)
  expect path_of(tab, ".idle") == start
  run_for(tab, 30)
  expect path_of(tab, ".idle") != start
}
