import ./map { ValleyMap }

view Page() {
  <main class="console dark"><ValleyMap/></main>
}
