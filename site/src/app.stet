import widgets/toasts
import widgets/tooltips
import ./concert
import ./keyboard { KeysHelp }
import ./podium
import ./program { Program }
import ./review/review { Review }
import ./speakers { Speakers, WebAudio }
import ./stage/hall { Hall }
import ./stage/ovation { Ovation }
import ./stage/stage { Stage }
import ./stage/wand { Wand }
import ./stand { Stand }
import ./toolbar { Toolbar }
import ./window_size

with Speakers = WebAudio {}

view Page() {
  <main
    class="dark"
    class.conducting={concert.phase == :conducting}
    class.bowing={concert.phase == :bowing}
    on.keydown={keyboard.press(event)}
    on.keyup={keyboard.release(event)}
  >
    <Hall room={window_size.room}/>
    <div
      class="layer air"
      on.pointerdown={podium.follow(event)}
      on.pointermove={podium.follow(event)}
      on.pointerleave={podium.leave(event)}
      on.pointercancel={podium.cancel(event)}
    >
      <Stage room={window_size.room}/>
    </div>
    match concert.phase {
      :choosing => <Program/>
      :conducting => {
        <Toolbar/>
        <Stand/>
        <Wand room={window_size.room}/>
      }
      :bowing => <Ovation room={window_size.room}/>
      :reviewing(summary) => <Review summary={summary}/>
    }
    <KeysHelp/>
    <toasts.ToastList/>
    <tooltips.Tooltips/>
  </main>
}
