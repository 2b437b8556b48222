// The orchestra's sound, made sample by sample. It runs on the browser's audio thread.
import ../rules/mood { Mood }
import ../rules/performance { Cue }
import ../rules/score { Note }
import ./kit { Hit, Kit, Strike, timpani_frequency }
import ./mix { Mix, gain_for, panned, panned_to }
import ./noise { Noise }
import ./timbre { Waves, frequency_of, timbre_of }
import ./voice { Voice }

const master_volume = 0.13
const roll_gap = 0.07
const applause_seconds = 6.0
const claps_per_second = 130.0

pub type Order =
  // Starts a note after `wait` milliseconds.
  | play(note: Note, wait: Int)
  | follow(Mood)
  // Stops whatever is playing or waiting to.
  | hush
  | applaud

// What the synthesizer is told on a frame. The mood goes first, since a note starts in it.
pub fn orders_for(mood: Mood, cues: [Cue], now: Int) -> List<Order> {
  claim result.size == 1 + cues.size and identical(result[0], :follow(mood))
  claim every i, cue in cues {
    result[1 + i] is :play(note, wait) and note == cue.note and now + wait == cue.at
  }

  [Order.follow(mood)] + cues.map(cue => Order.play(cue.note, cue.at - now))
}

// The orders that no later one has replaced, for a synthesizer that has missed them all. It comes
// in on the chord that the orchestra has reached.
pub fn still_in_force(orders: [Order]) -> List<Order> {
  var kept = List<Order>()
  for order in orders {
    kept.retain(earlier => not order.replaces(earlier))
    kept.push(order)
  }

  kept
}

fn Order.replaces(self, earlier: Order) -> Bool {
  match self {
    :play(note, _) => earlier is :play(other, _) and other.part == note.part
    :follow(_) => earlier is :follow(_)
    :hush => earlier is not :follow(_)
    :applaud => earlier is :applaud
  }
}

data Waiting { note: Note, due: F64 }

pub type Synth {
  waves: Waves,
  kit: Kit,
  mix: Mix,
  noise: Noise = Noise(1),
  mood: Mood = Mood {},
  // Seconds of sound made so far.
  clock: F64 = 0.0,
  // Notes only ever leave from the front, so they start in the order that they came.
  waiting: Deque<Waiting> = Deque(),
  started: ProofOnly<List<Note>> = proof_only([]),
  voices: List<Voice> = [],
  // The note that the timpani are on, which they roll if the baton is held.
  timpani_pitch: Int? = none,
  next_roll: F64 = 0.0,
  applause_ends: F64 = 0.0,
}

pub fn Synth.new(sample_rate: F64) -> Synth {
  Synth { waves: Waves(sample_rate), kit: Kit(sample_rate), mix: Mix { sample_rate } }
}

spec fn Synth.waiting_notes(self) -> [Note] { @waiting.map(it => it.note) }

spec fn notes_in(orders: [Order]) -> [Note] {
  orders.flat_map(order => if order is :play(note, _) { [note] } else { [] })
}

pub fn Synth.obey_all(edit self, orders: [Order]) {
  // The notes join the back of the queue, each once and in the order given. Only a hush drops any.
  claim if every order in orders { order is not :hush } {
    @waiting_notes() == old @waiting_notes() + notes_in(orders)
  }

  claim @started == old @started

  for order in orders { @obey(order) }
}

fn Synth.obey(edit self, order: Order) {
  match order {
    :play(note, wait) => @waiting.push_back(Waiting { note, due: @clock + F64(wait) / 1000.0 })
    :follow(mood) => @mood = mood
    :hush => {
      @waiting = Deque()
      for edit voice in @voices { voice.release() }
      @timpani_pitch = none
      @applause_ends = 0.0
    }
    :applaud => @applause_ends = @clock + applause_seconds
  }
}

// Writes the next samples, with the left and right channels interleaved.
pub fn Synth.fill(edit self, edit block: [F32]) {
  // It starts the notes that are due, and nothing else here touches the queue.
  claim @started + @waiting_notes() == old @started + old @waiting_notes()
  claim if @waiting.first() is some(next) { not (next.due <= old @clock) }

  @mix.clear(block.size / 2)
  @start_due_notes()
  @roll_timpani()
  @clap()
  @kit.add_to(edit @mix)
  for edit voice in @voices {
    voice.add_to(edit @mix, @waves.get(voice.timbre, voice.pitch), @mood)
  }

  @voices.retain(voice => not voice.is_over())
  @clock += @mix.seconds()

  // The curve rounds off the loudest peaks, which would otherwise clip.
  for i in 0..@mix.left.size {
    block[2 * i] = F32((@mix.left[i] * master_volume).tanh())
    block[2 * i + 1] = F32((@mix.right[i] * master_volume).tanh())
  }
}

fn Synth.start_due_notes(edit self) {
  // Notes start from the front of the queue, each once, until the next one isn't due.
  claim @started + @waiting_notes() == old @started + old @waiting_notes()
  claim if @waiting.first() is some(next) { not (next.due <= old @clock) }

  while @waiting.first() is some(next) and next.due <= @clock {
    @start(next.note)
    _ = @waiting.pop_front()
  }
}

fn Synth.start(edit self, note: Note) {
  claim @started == old @started + [note]

  @started = proof_only(@started + [note])
  for edit voice in @voices {
    if voice.note.part == note.part { voice.release() }
  }

  if note.part == :timpani { @timpani_pitch = note.pitch }
  pitch = note.pitch else return
  match (timbre_of(note.part), note.part) {
    (some(timbre), _) => @voices.push(Voice(note, timbre, pitch, @mood))
    (none, :timpani) => @strike_timpani(pitch, 1.0)
    (none, :snare) => @strike_drum(:snare, 1.0, if note.tick % 4 == 0 { 1.0 } else { 0.6 })
    (none, _) => @strike_drum(:cymbals, 1.0, 0.4 + @mood.loudness)
  }
}

fn Synth.strike_drum(edit self, strike: Strike, speed: F64, force: F64) {
  gain = force * gain_for(:percussion, @mood) * (0.7 + 0.4 * @mood.crispness)
  (left, right) = panned_to(:percussion)
  @kit.strike(Hit { strike, speed, gains: (left * gain, right * gain) })
}

fn Synth.strike_timpani(edit self, pitch: Int, force: F64) {
  @strike_drum(:timpani, frequency_of(pitch) / timpani_frequency, force)
}

fn Synth.roll_timpani(edit self) {
  pitch = @timpani_pitch else return
  if @mood.suspense * @mood.presence == 0.0 or @clock < @next_roll { return }
  @strike_timpani(pitch, @mood.suspense * (0.22 + 0.08 * @noise.share()))
  @next_roll = @clock + roll_gap * (0.9 + 0.2 * @noise.share())
}

// The audience starts after a moment's hush, and thins out toward the end.
fn Synth.clap(edit self) {
  remaining = @applause_ends - @clock
  if remaining <= 0.0 { return }
  enthusiasm = min((applause_seconds - 0.4 - remaining) / 0.6, remaining / 3.0).clamp(0.0, 1.0)
  if @noise.share() >= claps_per_second * enthusiasm * @mix.seconds() { return }
  (left, right) = panned(@noise.share())
  gain = 0.3 + 1.2 * @noise.share().powi(2)
  @kit.strike(Hit {
    strike: :clap,
    speed: 0.5 + 0.7 * @noise.share(),
    gains: (left * gain, right * gain),
  })
}
