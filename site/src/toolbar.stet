// The piece's name and the controls, in the corners where the baton seldom goes.
import icons { Icon }
import ./concert
import ./keyboard
import ./playback
import ./podium
import ./repertoire
import ./screen
import ./speakers

pub view Toolbar() {
  <header class="toolbar">
    <h1>{repertoire.piece.title} <small>{repertoire.piece.subtitle()}</small></h1>
    <Tool
      icon={if speakers.is_muted { icons.volume_x } else { icons.volume_2 }}
      label={if speakers.is_muted { "Unmute" } else { "Mute" }}
      on.press={speakers.toggle_mute()}
    />
    if screen.is_listening {
      <button class="worded" on.click={playback.stop()}>
        <Icon name={icons.circle_stop} class="wide-only"/>"Stop listening"
      </button>
    } else {
      <span class="wide-only">
        <Tool icon={icons.keyboard} label="Conduct by keyboard" on.press={keyboard.show_help()}/>
      </span>
      <Tool icon={icons.rotate_ccw} label="Start over" on.press={podium.begin()}/>
      <Tool icon={icons.circle_stop} label="Stop here" on.press={concert.stop()}/>
    }
    if screen.phase is :listening(showing) and showing.inscription() is some(line) {
      <p class="dedication"><bdi>{line}</bdi></p>
    }
  </header>
}

view Tool(icon: icons.Drawing, label: Str, on.press) {
  <button
    class="icon"
    aria-label={label}
    // A tooltip would take the Escape that's meant to stop a replay.
    data-tip={if not screen.is_listening { label }}
    on.click={
      podium.wait_for_upbeat()
      on.press()
    }
  >
    <Icon name={icon}/>
  </button>
}
