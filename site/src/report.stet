// The report on a closed job, which sets it beside two replays of the same day.
import fields
import worker
import extra/data_table
import widgets/dialog
import ./console
import ./model/replay { Method, Result }
import ./wording { clock_text }

var is_open = false

pub fn close_job() { @is_open = console.close() }

// This takes the checklist's place once the job is closed.
pub view ClosedJob() {
  var replays = List<Result>()

  task replay_the_day {
    (valley, job) = (console.valley, console.job_at_start)

    // If the worker can't be loaded, the page does the work itself.
    @replays =
      await worker.run(() => replay.run_each_way(valley, job)) else replay.run_each_way(valley, job)
  }

  <p>"The job is closed, and the network is as it was."</p>
  <div class="row">
    <button on.click={@is_open = true}>"See the report"</button>
    <button class="primary" on.click={console.next_job()}>"Take a new job"</button>
  </div>
  if @is_open { <Report replays={@replays}/> }
}

view Report(replays: [Result]) {
  tally = console.tally

  <dialog.Dialog class="report" aria-label="Report" on.close={@is_open = false}>
    <p class="muted">"{console.equipment.tower.label} is repaired, and its crew is safely down."</p>
    <h2>"You lost {tally.lost().with_commas()} of {tally.dialed.with_commas()} calls"</h2>
    if replays is [by_the_book, plain_cut] {
      <p id="verdict">{verdict(tally.lost(), by_the_book.tally.lost(), plain_cut.tally.lost())}</p>
      <Comparison
        lines={[
          line_for("You", Result { tally, seconds: console.job.seconds() }),
          line_for(Method.by_the_book.label, by_the_book),
          line_for(Method.plain_cut.label, plain_cut),
        ]}
      />
      <p class="muted">
        "The other two are replays, with the same callers and the same failure, and no time taken to think."
      </p>
    } else {
      <p aria-busy="true">"Replaying the day, to compare…"</p>
    }
    <footer class="row">
      <button class="ghost" on.click={@is_open = false}>"Back to the map"</button>
      <button class="end" on.click={console.try_again()}>"Try the same day again"</button>
      <button class="primary" on.click={console.next_job()}>"Another job"</button>
    </footer>
  </dialog.Dialog>
}

fn verdict(lost: Int, by_the_book: Int, plain_cut: Int) -> Text {
  if lost == plain_cut { return "Just cutting the power would have lost as many." }
  if lost > plain_cut {
    return "Just cutting the power would have lost {lost - plain_cut} fewer."
  }

  saved = "That's {plain_cut - lost} fewer than just cutting the power"
  if lost < by_the_book { "{saved}, and it beats the console's own advice." } else { "{saved}." }
}

expect verdict(70, 70, 600) == "That's 530 fewer than just cutting the power."
expect verdict(69, 70, 600).ends_with("it beats the console's own advice.")
expect verdict(600, 70, 600) == "Just cutting the power would have lost as many."
expect verdict(604, 70, 600) == "Just cutting the power would have lost 4 fewer."

data Line { method: Text, dropped: Int, blocked: Int, lost: Int, seconds: Int }
Line is fields.Fields

fn line_for(method: Str, outcome: Result) -> Line {
  tally = outcome.tally
  Line {
    method,
    dropped: tally.dropped,
    blocked: tally.blocked,
    lost: tally.lost(),
    seconds: outcome.seconds,
  }
}

view Comparison(lines: List<Line>) {
  live columns = [
    data_table.column("method", "Approach", sortable: false),
    data_table.column("dropped", "Dropped", sortable: false, numeric: true),
    data_table.column("blocked", "Blocked", sortable: false, numeric: true),
    data_table.column("lost", "Lost in all", sortable: false),
    data_table.column("seconds", "Time", sortable: false, numeric: true),
  ]
  live table = data_table.table(lines, line => line.method, @columns)
  live most = max(lines.map(line => line.lost).max() else 0, 1)

  <data_table.Table table={@table} label="Calls lost by each approach">
    view cell(line, field) {
      match field {
        "lost" => <span class="lost">
          <span class="dropped" style.width="{line.dropped * 120 / @most}px"></span>
          <span class="blocked" style.width="{line.blocked * 120 / @most}px"></span>
          <b>{line.lost.with_commas()}</b>
        </span>
        "seconds" => "{clock_text(line.seconds)}"
        else => "{@table.cell_text(line, field)}"
      }
    }
  </data_table.Table>
}
