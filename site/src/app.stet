import widgets/tooltips
import ./header { Header }
import ./map { ValleyMap }

view Page() {
  <main class="console dark">
    <Header/>
    <ValleyMap/>
    <tooltips.Tooltips/>
  </main>
}
