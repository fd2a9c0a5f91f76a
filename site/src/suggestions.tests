// Which tilts "Suggest tilts" comes up with.
import test_tabs { css }
import ./driver { started_console, text_of, with_suggestion }
import ./model/towers { Tower }

with test_tabs

table first_suggestion_at(tower: Tower) -> Str {
  :millbrook   => "Beacon Hill SW to 1°, Quarry NW to 6°"
  :raven_crag  => "Westmere E to 1°, Millbrook NE to 0°, Westmere NW to 0°"
  :beacon_hill => "Eastfield W to 1°, Millbrook NE to 1°"
  :eastfield   => "Quarry E to 2°, Beacon Hill E to 2°"
  :quarry      => "Millbrook SE to 1°, Eastfield W to 0°"
  :larch_wood  => "Millbrook SE to 0°, Westmere E to 1°, Westmere SW to 2°, Millbrook W to 0°, Millbrook NE to 0°"
  :westmere    => "Larch Wood W to 2°, Raven Crag SW to 2°"
}

test "each tower's first suggestion has just its own rows, in order" {
  set_time_limit(120s)
  tower = Tower.all[each(0..Tower.all.size)]
  tab = started_console(seed: 2, tower: tower)
  tab.click("Suggest tilts")
  rows =
    tab.texts(css("li .what b")).map(name => "{name} to {tab.value("Degrees down for {name}")}°")
  expect rows.join(", ") == first_suggestion_at(tower)
}

test "asking again after applying has nothing to add" {
  tab = with_suggestion()
  tab.click("Apply 2 tilts")
  tab.click("Suggest tilts")
  expect tab.is_visible("No tilt would win back enough to be worth it. Carry on as you are.")
  tab.click("Carry on")
  expect text_of(tab, ".advice").starts_with("The motors are turning.")
}
