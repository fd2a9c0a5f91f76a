// The tabs under the map.
import widgets/tabs
import ./antenna_table { AntennaTable }
import ./inspector { Inspector }
import ./timeline { Timeline }

pub table Tab | label: Str {
  side_view   | "Side view"
  timeline    | "Timeline"
  antennas    | "Antennas"
}

var shown = Tab.side_view

pub fn show(tab: Tab) { @shown = tab }

pub view Details() {
  <section class="panel" aria-label="Details">
    <tabs.Tabs
      id="details"
      aria-label="Details"
      items={Tab.all}
      selected={@shown}
      on.select={show(value)}
    >
      view label(tab) { "{tab.label}" }
    </tabs.Tabs>
    <tabs.Panel id="details" class="contents">
      match @shown {
        :side_view => <Inspector/>
        :timeline => <Timeline/>
        :antennas => <AntennaTable/>
      }
    </tabs.Panel>
  </section>
}
