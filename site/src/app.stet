import widgets/dialog
import widgets/toasts
import widgets/tooltips
import ./briefing { Briefing }
import ./checklist { Checklist }
import ./console
import ./debrief { Debrief }
import ./details { Details }
import ./header { Header }
import ./help { Help }
import ./logbook { Logbook }
import ./map { ValleyMap }
import ./model/job { Job }
import ./model/playbook
import ./offer
import ./offer_panel { OfferPanel }
import ./worksite { Worksite }

// Only Apply makes a plan's tilts, apart from the replays, which have a job of their own.
claim never uses Job.adopt except [offer.accept, playbook.replay_each_way]
claim never uses Job.adopt_undo except [offer.accept]

view Page() {
  <main class="console dark" on.keydown={help.press(event)}>
    <Header/>
    <ValleyMap/>
    <JobPanel/>
    <Details/>
    <Help/>
    <dialog.ConfirmDialog/>
    <toasts.ToastList/>
    <tooltips.Tooltips/>
  </main>
}

view JobPanel() {
  <aside class="panel job" aria-label="The job" tabindex="-1">
    if offer.forecast is some(forecast) {
      <OfferPanel forecast={forecast}/>
    } else if console.opening is none {
      <Worksite/>
      <Briefing/>
    } else {
      <Worksite/>
      if console.is_closed { <Debrief/> } else { <Checklist/> }
      <Logbook/>
    }
  </aside>
}
