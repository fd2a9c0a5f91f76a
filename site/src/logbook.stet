// All that has happened in the job, newest first.
import ./console
import ./wording { clock_text }

pub view Logbook() {
  <ol class="log" aria-label="Log" tabindex="0" reversed>
    for i, entry in reverse console.job.log key i {
      <li class.danger={entry.is_alarm}>
        <time>{clock_text(entry.second)}</time> <span>{entry.text}</span>
      </li>
    }
  </ol>
}
