import widgets/toasts
import widgets/tooltips
import ./briefing { Briefing }
import ./checklist { Checklist }
import ./console
import ./header { Header }
import ./map { ValleyMap }
import ./worksite { Worksite }

view Page() {
  <main class="console dark">
    <Header/>
    <ValleyMap/>
    <aside class="panel job" aria-label="The job" tabindex="-1">
      <Worksite/>
      if console.job.started_at is none { <Briefing/> } else { <Checklist/> }
    </aside>
    <toasts.ToastList/>
    <tooltips.Tooltips/>
  </main>
}
