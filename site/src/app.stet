import widgets/toasts
import widgets/tooltips
import ./briefing { Briefing }
import ./checklist { Checklist }
import ./console
import ./debrief { Debrief }
import ./details { Details }
import ./header { Header }
import ./logbook { Logbook }
import ./map { ValleyMap }
import ./offer
import ./offer_panel { OfferPanel }
import ./worksite { Worksite }

view Page() {
  <main class="console dark">
    <Header/>
    <ValleyMap/>
    <aside class="panel job" aria-label="The job" tabindex="-1">
      <Worksite/>
      if console.job.started_at is none {
        <Briefing/>
      } else if console.is_closed {
        <Debrief/>
      } else if offer.report is some(report) {
        <OfferPanel report={report}/>
      } else {
        <Checklist/>
      }
      if console.opening is not none and not offer.is_open { <Logbook/> }
    </aside>
    <Details/>
    <toasts.ToastList/>
    <tooltips.Tooltips/>
  </main>
}
