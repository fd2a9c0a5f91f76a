// The bar along the top, with the counts and the clock.
import icons { Icon }
import ./console { Speed }
import ./help
import ./wording { clock_text }

pub view Header() {
  <header>
    <h1><Icon name={icons.radio_tower}/>"Taking a Tower Offline"</h1>
    <dl>
      <div><dt>"Calls now"</dt><dd id="calls-now">"{console.loads.sum()}"</dd></div>
      <div><dt>"Handovers"</dt><dd id="handovers">"{console.tally.handovers}"</dd></div>
      <div class="dropped"><dt>"Dropped"</dt><dd id="dropped">"{console.tally.dropped}"</dd></div>
      <div class="blocked"><dt>"Blocked"</dt><dd id="blocked">"{console.tally.blocked}"</dd></div>
      <div><dt>"Job time"</dt><dd id="job-time">{clock_text(console.job.seconds())}</dd></div>
    </dl>
    <div class="segmented" role="group" aria-label="Speed">
      <SpeedButton speed={:paused}><Icon name={icons.pause}/></SpeedButton>
      <SpeedButton speed={:normal}><Icon name={icons.play}/></SpeedButton>
      <SpeedButton speed={:fast}><Icon name={icons.fast_forward}/></SpeedButton>
    </div>
    <div class="extras">
      <button
        class="ghost icon"
        aria-label="Start over"
        data-tip="Start over"
        disabled={console.stage != :open}
        on.click={console.start_over()}
      >
        <Icon name={icons.rotate_ccw}/>
      </button>
      <button class="ghost icon" aria-label="Help" data-tip="How it works" on.click={help.open()}>
        <Icon name={icons.circle_question_mark}/>
      </button>
    </div>
  </header>
}

view SpeedButton(speed: Speed, children: view()) {
  <button
    aria-label={speed.label}
    data-tip={speed.label}
    aria-pressed={console.speed == speed}
    on.click={console.set_speed(speed)}
  >
    children()
  </button>
}
