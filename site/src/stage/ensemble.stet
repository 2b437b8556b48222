// How the players move. They follow the notes that they're given, and read ahead to get ready.
import ../rules/mood { Mood }
import ../rules/orchestra { Part }
import ../rules/score { Note }
import ./pose { Pose }

// Players bring their instruments up this many beats before they come in.
const beats_of_warning = 4
const most_rising_notes = 20

data Desk { pose: Pose = Pose {}, note: Note? = none, bow_direction: F64 = 1.0 }

pub data RisingNote { key number: Int, part: Part, loudness: F64 }

pub type Ensemble { desks: List<Desk>, pub readonly rising: List<RisingNote> = [] }

pub fn Ensemble.new() -> Ensemble { Ensemble { desks: List.filled(Part.all.size, Desk {}) } }
pub fn Ensemble.pose_of(self, part: Part) -> Pose { @desks[Int(part)].pose }

pub fn Ensemble.start(edit self, note: Note, mood: Mood) {
  if note.pitch is not none and (note.is_tune or mood.lean.favorite() == note.part.section) {
    number = (@rising.last()?.number else 0) + 1
    @rising.push(RisingNote { number, part: note.part, loudness: mood.loudness })
    if @rising.size > most_rising_notes { _ = @rising.remove(0) }
  }

  edit desk = @desks[Int(note.part)]
  desk.note = if note.pitch is none { none } else { note }
  if note.pitch is not none {
    desk.bow_direction = -desk.bow_direction
    desk.pose.attack = 1.0
  }
}

// `next_beat` is the one that the next stroke will give, and `unplayed` is the rest of the score.
pub fn Ensemble.move(edit self, seconds: F64, mood: Mood, next_beat: Int, unplayed: [Note]) {
  in_sight =
    unplayed[..unplayed.partition_point(note => note.beat() < next_beat + beats_of_warning)]
  for part in Part.all {
    plays_soon = in_sight.any(note => note.part == part and note.pitch is not none)
    plays_next = in_sight.any(note => {
      note.part == part and note.pitch is not none and note.beat() == next_beat
    })

    @desks[Int(part)].move(seconds, mood, plays_soon, plays_next)
  }
}

fn Desk.move(edit self, seconds: F64, mood: Mood, plays_soon: Bool, plays_next: Bool) {
  is_sounding = @note is not none and mood.presence > 0.0
  is_ready = (is_sounding or plays_soon) and (mood.presence > 0.0 or mood.is_baton_up)

  // Someone who's in the middle of a note can only snatch a breath.
  freedom = if is_sounding { 0.5 } else { 1.0 }
  anticipation = if plays_next { mood.upbeat * freedom } else { 0.0 }
  effort = if is_sounding { (0.25 + 0.75 * mood.loudness) * mood.presence } else { 0.0 }

  // A loud note takes more bow, and a long one takes it slowly.
  note_length = mood.beat_length * F64(@note?.ticks else 4) / 4.0
  bow = @bow_direction * (0.4 + 0.6 * mood.loudness)
  @pose = Pose {
    raised: eased(@pose.raised, if is_ready { 1.0 } else { 0.0 }, seconds / 0.2),
    anticipation: eased(@pose.anticipation, anticipation, seconds / 0.06),
    effort: eased(@pose.effort, effort, seconds / 0.1),
    bow: eased(@pose.bow, bow, seconds / (note_length * (0.7 - 0.45 * mood.crispness))),
    attack: eased(@pose.attack, 0.0, seconds / 0.1),
  }
}

// It lands on the target once it's close, so that a player at rest needn't be drawn again.
fn eased(value: F64, target: F64, time_constants: F64) -> F64 {
  remaining = (value - target) * (-time_constants).exp()
  if remaining.abs() < 0.004 { target } else { target + remaining }
}
