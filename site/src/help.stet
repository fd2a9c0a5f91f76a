// How to read the console, and its keys.
import widgets/dialog
import widgets/shortcuts { Command }
import ./console

type Action = pause | fast | help

const commands: List<Command<Action>> = [
  Command { id: Action.pause, label: "Pause, or play", keys: "p" },
  Command { id: Action.fast, label: "Go fast until there's something to do", keys: "f" },
  Command { id: Action.help, label: "Show this help", keys: "?" },
]

// The clock is held while this is true.
pub var is_open = false
var listener = shortcuts.Listener()

pub fn open() { @is_open = true }

pub fn press(key: KeyEvent) {
  pressed = @listener.press(key, commands) else return
  if key.repeat { return }
  match pressed {
    :pause => console.set_speed(if console.speed == :paused { :normal } else { :paused })
    :fast => console.set_speed(:fast)
    :help => open()
  }
}

pub view Help() {
  if not @is_open { return }

  <dialog.Dialog aria-label="How it works" on.close={@is_open = false}>
    <h2>"How it works"</h2>
    <Primer/>
    <p class="muted">
      <b>"Undo the last plan"</b>
      " sends the antennas that it changed back to the tilts that they were heading for before. "
      "It goes back one step only. Unless those are their usual tilts, you first see what it would "
      "gain and lose, and then apply it."
    </p>
    <shortcuts.Sheet commands={commands}/>
    <footer><button class="primary" on.click={@is_open = false}>"Close"</button></footer>
  </dialog.Dialog>
}

pub view Primer() {
  <ul>
    <li><b>"Dots are phones."</b> " One that's in a call has the color of its tower."</li>
    <li>
      <b>"Petals are antennas."</b>
      " Click one to see its beam. Tilted up, it reaches farther, but may drown out its neighbors."
    </li>
    <li>
      <b>"A call needs a few seconds to change towers."</b>
      " If its signal goes first, it's dropped. One that can't start is blocked."
    </li>
  </ul>
}
