// Conducting without a pointer. Space is the stroke, and the other keys say what kind it is.
import widgets/dialog
import widgets/shortcuts { Command }
import ./concert
import ./playback
import ./podium
import ./rules/lean { Lean }
import ./rules/orchestra { Section }
import ./screen
import ./speakers

type Action = beat | louder | softer | crispness | lean_left | lean_right | mute | help

const commands: List<Command<Action>> = [
  Command { id: :beat, label: "Give a beat, and hold to sustain it", keys: "space" },
  Command { id: :louder, label: "Louder, or swell a held chord", keys: "up" },
  Command { id: :softer, label: "Softer", keys: "down" },
  Command { id: :crispness, label: "Crisp or smooth", keys: "c" },
  Command { id: :lean_left, label: "Lean to the left", keys: "left" },
  Command { id: :lean_right, label: "Lean to the right", keys: "right" },
  Command { id: :mute, label: "Mute or unmute", keys: "m" },
  Command { id: :help, label: "Show these keys", keys: "?" },
]

type ListenerAction = mute | stop

const listener_commands: List<Command<ListenerAction>> = [
  Command { id: :mute, label: "Mute or unmute", keys: "m" },
  Command { id: :stop, label: "Stop listening", keys: "escape" },
]

// One step for each dynamic mark, from pp to ff.
const loudnesses = [0, 20, 36, 54, 74, 100]
const leans: List<Section?> = [:violins, :woodwinds, none, :percussion, :brass, :low_strings]

data Settings { loudness_step: Int = 3, is_crisp: Bool = false, lean_step: Int = 2 }

var settings = Settings {}
var listener = shortcuts.Listener()
var shows_help = false

pub fn show_help() { @shows_help = true }

pub fn press(event: KeyEvent) {
  if screen.is_listening { return press_while_listening(event) }
  if screen.phase != :conducting { return }
  keep_space_from_buttons(event)
  command = @listener.press(event, commands) else return
  match command {
    :beat => beat(event)
    // A key that's held down mustn't flip its switch back and forth.
    :crispness | :mute if event.repeat => {}
    :louder => step_loudness(1)
    :softer => step_loudness(-1)
    :crispness => @settings.is_crisp = not @settings.is_crisp
    :lean_left => lean_by(-1)
    :lean_right => lean_by(1)
    :mute => speakers.toggle_mute()
    :help => show_help()
  }
}

fn press_while_listening(event: KeyEvent) {
  command = @listener.press(event, listener_commands) else return
  match command {
    :mute => if not event.repeat { speakers.toggle_mute() }
    :stop => playback.stop()
  }
}

pub fn release(event: KeyEvent) {
  keep_space_from_buttons(event)
  if event.key == " " { podium.release_key() }
}

// A button keeps the focus after a click, and the browser would press it when Space came up.
fn keep_space_from_buttons(event: KeyEvent) {
  is_conducting = screen.phase == :conducting and not @shows_help
  if is_conducting and event.key == " " { event.prevent_default() }
}

fn beat(event: KeyEvent) {
  // A key that's held down gives one beat, however often it repeats.
  claim podium.press_key.calls.size == if event.repeat { 0 } else { 1 }

  if event.repeat { return }
  podium.lean_by_key(chosen_lean())
  podium.press_key(
    event.time_stamp.to_int_clamped(),
    loudnesses[@settings.loudness_step],
    if @settings.is_crisp { 100 } else { 0 },
  )
}

fn step_loudness(steps: Int) {
  @settings.loudness_step = (@settings.loudness_step + steps).clamp(0, loudnesses.size - 1)
  podium.swell_by_key(loudnesses[@settings.loudness_step])
}

fn lean_by(steps: Int) {
  @settings.lean_step = (@settings.lean_step + steps).clamp(0, leans.size - 1)
  podium.lean_by_key(chosen_lean())
}

fn chosen_lean() -> Lean { lean.favoring(leans[@settings.lean_step]) }

// Each performance starts from the middle, however it was begun.
task reset_settings {
  restart on concert.performances_begun

  @settings = Settings {}
}

pub view KeysHelp() {
  if @shows_help {
    <dialog.Dialog aria-label="Keys" on.close={@shows_help = false}>
      <h2>"Conducting by keyboard"</h2>
      <shortcuts.Sheet commands={commands}/>
      <footer><button on.click={@shows_help = false}>"Back to the podium"</button></footer>
    </dialog.Dialog>
  }
}
