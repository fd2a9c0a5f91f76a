// The Timeline and Antennas tabs.
import test_tabs { BrowserTab, css }
import ./drawings { pieces_of }
import ./driver {
  cut_until_failure, job_seconds, model_job, number_in, open_console, path_of, started_console,
  text_of,
}
import ./model/valley { Valley }

with test_tabs

// Reads the last point of an area in the lower chart back as a count, by the figure on its axis.
fn last_count(tab: BrowserTab, selector: Str) -> F64 {
  points = pieces_of(path_of(tab, selector))[0]
  most = tab.texts(css(".timeline .most"))[1].to_float() else panic("the axis has a number")
  (148.0 - points[points.size - 2].y) / 52.0 * most
}

test "before a job, the timeline is empty and there is no log" {
  tab = open_console()
  tab.click("Timeline")
  expect last_count(tab, "path.blocked") == 0.0
  expect tab.count(css(".log")) == 0
}

test "the timeline draws the calls, the losses, the climb and the failure where they were" {
  tab = started_console()
  calls = number_in(tab, "#tower-calls")
  tab.click("Timeline")
  cut_until_failure(tab)

  // A point is rounded to a whole unit, which is under 6 calls on this scale.
  (dropped, blocked) = (number_in(tab, "#dropped"), number_in(tab, "#blocked"))
  expect last_count(tab, "path.dropped").is_near(F64(dropped), 3.0)
  expect last_count(tab, "path.blocked").is_near(F64(dropped + blocked), 3.0)

  tops = pieces_of(path_of(tab, "path.calls"))[0]
  expect tops[1].y == (72.0 - 52.0 * F64(calls) / 60.0).round()
    and tops[2..].all(at => at.y == 72.0)
  second = job_seconds(tab)
  expect path_of(tab, ".failure") == "M{(40.0 + 740.0 * F64(second) / 1800.0).round()} 20V148"

  // The crew set off at once, and the first reading after that is at five seconds.
  expect path_of(tab, ".aloft").starts_with("M{40.0 + 740.0 * 5.0 / 1800.0} 72H")
  expect path_of(tab, ".aloft").split('M').list().size == 2
}

test "the table has each antenna's own figures, sorts by load, and leads to the side view" {
  tab = started_console()
  loads = model_job(Valley()).traffic.network.exchange.loads
  tab.click("Antennas")
  expect tab.texts(css(".load")) == loads.map(load => "{load} of 36")
  expect text_of(tab, "tbody tr:nth-child(5) td") == "Raven Crag SE|{loads[4]} of 36|11°|11°|Full"
  tab.click("Channels in use")
  expect tab.texts(css(".load")) == loads.sorted().map(load => "{load} of 36")
  tab.click("Quarry S")
  expect text_of(tab, "#antenna-tilt") == "5° down, usually 5°"
}
