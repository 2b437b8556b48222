// The orchestra's sound, made sample by sample. It runs on the browser's audio thread.
import ../rules/mood { Mood }
import ../rules/score { Note }
import ./mix { Mix }
import ./timbre { Waves, timbre_of }
import ./voice { Voice }

const master_volume = 0.13

pub type Order =
  // Starts a note after `wait` milliseconds.
  | play(note: Note, wait: Int)
  | follow(Mood)
  // Stops whatever is playing or waiting to.
  | hush

data Waiting { note: Note, due: F64 }

pub type Synth {
  waves: Waves,
  mix: Mix,
  mood: Mood = Mood {},
  // Seconds of sound made so far.
  clock: F64 = 0.0,
  // Notes only ever leave from the front, so they start in the order that they came.
  waiting: Deque<Waiting> = Deque(),
  voices: List<Voice> = [],
}

pub fn Synth.new(sample_rate: F64) -> Synth {
  Synth { waves: Waves(sample_rate), mix: Mix { sample_rate } }
}

pub fn Synth.obey(edit self, order: Order) {
  match order {
    :play(note, wait) => @waiting.push_back(Waiting { note, due: @clock + F64(wait) / 1000.0 })
    :follow(mood) => @mood = mood
    :hush => {
      @waiting = Deque()
      for edit voice in @voices { voice.release() }
    }
  }
}

// Writes the next samples, with the left and right channels interleaved.
pub fn Synth.fill(edit self, edit block: [F32]) {
  @mix.clear(block.size / 2)
  @start_due_notes()
  for edit voice in @voices {
    voice.add_to(edit @mix, @waves.get(voice.timbre, voice.pitch), @mood)
  }

  @voices.retain(voice => not voice.is_over())
  @clock += @mix.seconds()

  // The curve rounds off the loudest peaks, which would otherwise clip.
  for i in 0..@mix.left.size {
    block[2 * i] = F32((@mix.left[i] * master_volume).tanh())
    block[2 * i + 1] = F32((@mix.right[i] * master_volume).tanh())
  }
}

fn Synth.start_due_notes(edit self) {
  while @waiting.first() is some(next) and next.due <= @clock {
    @start(next.note)
    _ = @waiting.pop_front()
  }
}

fn Synth.start(edit self, note: Note) {
  for edit voice in @voices {
    if voice.note.part == note.part { voice.release() }
  }

  pitch = note.pitch else return
  timbre = timbre_of(note.part) else return
  @voices.push(Voice(note, timbre, pitch, @mood))
}
