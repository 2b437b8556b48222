import router
import widgets/toasts
import widgets/tooltips
import ./archive
import ./concert
import ./keyboard { KeysHelp }
import ./musicians
import ./playback
import ./podium
import ./program { Program }
import ./recorder
import ./recording/replay
import ./review/review { Review }
import ./rules/hand { Hand }
import ./rules/performance { Performance }
import ./screen
import ./speakers { Speakers, WebAudio }
import ./stage/hall { Hall }
import ./stage/ovation { Ovation }
import ./stage/stage { Stage }
import ./stage/wand { Wand }
import ./stand { Stand }
import ./toolbar { Toolbar }
import ./window_size

with Speakers = WebAudio {}

// On every screen, the score moves on only for a stroke of the pointer, a press of a key, or a
// recorded stroke that's played back.
claim never uses Performance.stroke except [concert.give_beat, replay.catch_up]
claim never uses replay.catch_up except [playback.play_back]
claim never uses concert.give_beat except [podium.move_hand, podium.press_key]
claim never uses podium.press_key except [keyboard.beat]
claim never uses keyboard.beat except [keyboard.press]

// Only pointers, buttons, Space, a lost focus and the start or the end of a piece touch the baton.
claim never uses Hand.follow except [
  podium.move_hand,
  podium.cancel,
  podium.wait_for_upbeat,
  podium.press_key,
  podium.notice_absence,
  podium.step_down,
]

// The speakers get no notes but those that the performance gives out.
claim never uses Performance.play except [musicians.play_notes]
claim never uses Speakers.send except [musicians.play_notes, musicians.signal]
claim never uses musicians.play_notes except [concert.advance, playback.play_back]

// Only a last stroke and Stop here keep a performance, so a link or a replay never does.
claim never uses archive.keep except [recorder.keep_performance]
claim never uses recorder.keep_performance except [concert.give_beat, concert.stop]

// A toast that's just shown outlasts its screen, which suits only the news that there's no sound.
claim never uses toasts.show except [speakers.report_silence]

view Page() {
  <main
    class="dark"
    class.conducting={screen.phase == :conducting}
    class.playing={screen.is_playing}
    class.bowing={screen.is_bowing}
    class.reviewing={screen.phase is :reviewing(_)}
    on.keydown={keyboard.press(event)}
    on.keyup={keyboard.release(event)}
  >
    <Hall room={window_size.room}/>
    <div
      class="layer air"
      on.pointerenter={podium.enter(event)}
      on.pointerdown={podium.press(event)}
      on.pointermove={podium.follow(event)}
      on.pointerup={podium.lift_off(event)}
      on.pointerleave={podium.leave(event)}
      on.pointercancel={podium.cancel(event)}
    >
      <Stage room={window_size.room}/>
    </div>
    match screen.phase {
      :choosing => <Program/>
      :conducting => {
        <Toolbar/>
        <Stand/>
        <Wand room={window_size.room}/>
      }
      :bowing(_) => <Ovation room={window_size.room}/>
      // A link that's pasted over the address gets a fresh review, scrolled to its top.
      :reviewing(showing) => <Review key={router.url} showing={showing}/>
      :listening(_) => {
        if screen.is_bowing {
          <Ovation room={window_size.room}/>
        } else {
          <Stand/>
          <Wand room={window_size.room}/>
        }
        <Toolbar/>
      }
    }
    <KeysHelp/>
    <toasts.ToastList/>
    <tooltips.Tooltips/>
  </main>
}
