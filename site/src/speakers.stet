// Connects the synthesizer to the browser's sound.
import browser
import sound
import widgets/toasts
import ./sound/reverb { hall_echo }
import ./sound/synth { Order, Synth, still_in_force }

// It's a port so that a page test can hear what's played.
pub port Speakers {
  // A browser allows sound only after a click or a key press, so call this from one.
  wake()
  send(orders: [Order])
}

pub data WebAudio {}

pub WebAudio is Speakers {
  fn wake(self) { start_audio() }
  fn send(self, orders: [Order]) { post(orders) }
}

pub var is_muted = false

var audio: AudioContext? = none
var volume: GainNode? = none
var outbox: List<Order> = []

pub fn toggle_mute() {
  @is_muted = not @is_muted
  if @volume is some(node) {
    node.gain.set_target_at_time(level(), node.context.current_time, 0.02)
  }
}

fn level() -> F64 {
  if @is_muted { 0.0 } else { 1.0 }
}

// The synthesizer takes a moment to load, and may never do so. Meanwhile, orders mustn't pile up.
fn post(orders: [Order]) {
  @outbox.extend(orders)
  if @volume is none { @outbox = still_in_force(@outbox) }
}

fn start_audio() {
  if @audio is some(context) { return resume(context) }
  if not window.supports("AudioContext") { return report_silence() }
  @audio = AudioContext(latency_hint: :interactive)
}

action resume(context: AudioContext) {
  overlap if running

  await context.resume() catch _ { report_silence() }
}

fn report_silence() {
  toasts.show("This browser won't play the sound here, so the orchestra will mime.", kind: :warning)
}

task run_synth {
  run while @audio is not none

  context = @audio else return
  sample_rate = context.sample_rate
  var (node, synth) = await sound.keep(context, () => Synth(sample_rate), Synth.fill, channels: 2)
    else return report_silence()
  @volume = connect_through_hall(context, node)
  var in_force = List<Order>()
  loop {
    await until not @outbox.is_empty()

    // Notes that waited out an interruption, such as a phone call, would all burst out after it.
    // So until it's over, the synthesizer keeps only the chord that the orchestra has reached.
    in_force = still_in_force(in_force + @outbox)
    orders = if context.state == :running { @outbox } else { [Order.hush] + copy in_force }
    @outbox = []
    await synth.run((edit it) => it.obey_all(orders))
  }
}

// Returns the node that sets the volume.
fn connect_through_hall(context: AudioContext, orchestra: AudioNode) -> GainNode {
  (left, right) = (hall_echo(context.sample_rate, 1), hall_echo(context.sample_rate, 2))
  echo = AudioBuffer(length: left.size, number_of_channels: 2, sample_rate: context.sample_rate)
  echo.copy_to_channel(left, 0)
  echo.copy_to_channel(right, 1)

  (hall, wet) = (ConvolverNode(context, buffer: echo), GainNode(context, gain: 0.8))
  limiter = DynamicsCompressorNode(context, threshold: -12, knee: 6, ratio: 8, attack: 0.002)
  master = GainNode(context, gain: level())
  orchestra.connect(limiter)
  orchestra.connect(hall)
  hall.connect(wet)
  wet.connect(limiter)
  limiter.connect(master)
  master.connect(context.destination)
  master
}
