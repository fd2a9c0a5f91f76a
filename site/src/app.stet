import widgets/dialog
import widgets/toasts
import widgets/tooltips
import ./checklist { Checklist }
import ./console
import ./current_plan
import ./details { Details }
import ./header { Header }
import ./help { Help }
import ./logbook { Logbook }
import ./map { ValleyMap }
import ./model/job { Job }
import ./model/replay
import ./plan_panel { PlanPanel }
import ./report { ClosedJob }
import ./work_order { WorkOrder }
import ./worksite { Worksite }

// Only Apply makes a plan's tilts, apart from the replays, which have a job of their own.
claim never uses Job.apply_plan except [current_plan.apply, replay.run_each_way]
claim never uses Job.apply_undo except [current_plan.apply]

view Page() {
  <main class="console dark" on.keydown={help.press(event)}>
    <Header/>
    <ValleyMap/>
    <JobPanel/>
    <Details/>
    <Help/>
    <dialog.ConfirmDialog/>
    <toasts.ToastList/>
    <tooltips.Tooltips/>
  </main>
}

view JobPanel() {
  <aside class="panel job" aria-label="The job" tabindex="-1">
    if current_plan.forecast is some(forecast) {
      <PlanPanel forecast={forecast} kind={current_plan.kind}/>
    } else if console.stage == :work_order {
      <Worksite/>
      <WorkOrder/>
    } else {
      <Worksite/>
      if console.stage == :closed { <ClosedJob/> } else { <Checklist/> }
      <Logbook/>
    }
  </aside>
}
