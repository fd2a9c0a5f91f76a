// The tabs under the map.
import widgets/tabs
import ./console
import ./inspector { Inspector }
import ./timeline { Timeline }
import ./wording { clock_text }

pub table Tab | label: Str {
  side_view   | "Side view"
  timeline    | "Timeline"
  log         | "Log"
}

var shown = Tab.side_view

pub fn show(tab: Tab) { @shown = tab }

pub view Details() {
  <section class="panel" aria-label="Details">
    <tabs.Tabs
      id="details"
      aria-label="Details"
      items={Tab.all}
      selected={@shown}
      on.select={show(value)}
    >
      view label(tab) { "{tab.label}" }
    </tabs.Tabs>
    <tabs.Panel id="details" class="contents">
      match @shown {
        :side_view => <Inspector/>
        :timeline => <Timeline/>
        :log => <Logbook/>
      }
    </tabs.Panel>
  </section>
}

view Logbook() {
  if console.job.log.is_empty() {
    <p class="muted">"Once the job starts, all that happens is listed here, newest first."</p>
  }
  <ol class="log" reversed>
    for i, entry in reverse console.job.log key i {
      <li class.danger={entry.is_alarm}>
        <time>{clock_text(entry.second)}</time> <span>{entry.text}</span>
      </li>
    }
  </ol>
}
