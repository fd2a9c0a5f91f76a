// The key under the map. The two areas are in cells.
import ./current_plan
import ./wording { area_text }

pub view Legend(holes: Int, interference: Int) {
  <ul aria-label="Legend">
    if current_plan.is_open {
      <li><b>"Forecast, with the clock held"</b></li>
      <li><i class="key-gained"></i>"Gained"</li>
      <li><i class="key-lost"></i>"Lost"</li>
      <li><i class="key-crowded"></i>"Crowded"</li>
    } else {
      <Explained tip="A call has the color of its tower.">
        <i class="key-call"></i>"In a call"
      </Explained>
      <Explained tip="A call was cut off partway.">
        <i class="key-dropped">"✕"</i>"Dropped"
      </Explained>
      <Explained tip="A call couldn't start, for want of a clear signal or a free channel.">
        <i class="key-blocked">"⊘"</i>"Blocked"
      </Explained>
      <Explained tip="This has no service on an ordinary day either.">
        <i class="key-usual"></i>"Usual gaps"
      </Explained>
    }
    <Explained class="end" tip="This usually has service, but now no antenna is strong enough.">
      <i class="key-hole"></i>"New holes" <b id="holes">{area_text(holes)}</b>
    </Explained>
    <Explained tip="This usually has service, but now the antennas drown each other out.">
      <i class="key-interference"></i>
      "New interference"
      <b id="interference">{area_text(interference)}</b>
    </Explained>
  </ul>
}

// It takes the focus, so that a keyboard can bring up the tooltip too.
view Explained(tip: Str, children: view(), ...li) {
  <li tabindex="0" data-tip={tip} ...>children()</li>
}
