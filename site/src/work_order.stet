// The work order, which shows until the job starts.
import ./console
import ./help { Primer }
import ./model/towers { Tower }

table story_of(tower: Tower) -> Str {
  :millbrook   => "Water has got into a feeder cable. This tower carries the whole town, so the neighbors have a lot to take on."
  :raven_crag  => "The ravens have been at the cables again. Ashby and the ridge road depend on this tower."
  :beacon_hill => "Lightning has burnt out the warning lamp. Fernley and the north road are below."
  :eastfield   => "A gale has loosened a mount. Few neighbors can see East Green, so expect some losses."
  :quarry      => "Dust has choked an amplifier's fan. Stonegate has other towers within reach."
  :larch_wood  => "A falling branch has cracked a panel. The hill hides the south road from everyone else."
  :westmere    => "Ice has split a connector. Mereside and the ferry will have to be reached from afar."
}

pub view WorkOrder() {
  live chosen = console.equipment.tower

  <p class="lead">
    "Climbers have to go up {@chosen.label}, and its antennas must be off while they're there. "
    "Get them up and down again, and lose as few calls as you can."
  </p>
  <fieldset>
    <legend>"Today's repair"</legend>
    for tower in Tower.all {
      <button
        class="small tower-{tower.name}"
        aria-pressed={tower == @chosen}
        on.click={if tower != @chosen { console.take_job(tower) }}
      >
        {tower.label}
      </button>
    }
  </fieldset>
  <p class="story muted">{story_of(@chosen)}</p>
  <button class="primary" on.click={console.start()}>"Start the job"</button>
  <Primer/>
}
