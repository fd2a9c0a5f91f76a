// The banner that tells of the surprise failure.
import icons { Icon }
import ./console
import ./model/towers { name_of }
import ./wording { clock_text }

pub view Alarm() {
  failure = console.job.failure else return
  name = name_of(failure.antenna)

  match console.equipment.antennas[failure.antenna].health {
    :failed => <div class="alarm" role="alert">
      <Icon name={icons.triangle_alert}/>
      <p>
        <b>"{name} has failed."</b>
        " It dropped {failure.calls_dropped.with_noun("call", "calls")}."
      </p>
      <button class="small primary" on.click={console.give(:restart(failure.antenna))}>
        "Restart it"
      </button>
    </div>
    :restarting(seconds_left) => <div class="alarm restarting">
      <Icon name={icons.rotate_cw}/>
      <p><b>"{name} is restarting."</b> " {clock_text(seconds_left)} to go."</p>
    </div>
    :working => {}
  }
}
