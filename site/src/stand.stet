// The conductor's music stand, which shows the place in the score and how the last stroke was read.
import ./music/form { Passage }
import ./musicians
import ./podium
import ./repertoire
import ./rules/expression { dynamic_mark, crispness_name }
import ./rules/tempo { per_minute }
import ./screen

pub view Stand() {
  <section class="paper stand" aria-label="Music stand">
    <Progress/>
    <p class="prompt" role="status">{@prompt}</p>
    <div class="readings">
      <Place/>
      <Reading/>
    </div>
  </section>
}

// The beat that's sounding, counting from 0. Before the first stroke, it's the one to come.
live beat = max(musicians.beats_given - 1, 0)

live prompt = if screen.is_listening {
  "Playing it back"
} else if musicians.beats_given == 0 {
  "Lift the baton, then bring it down to begin"
} else if @beat == repertoire.piece.closing_beat() {
  "Hold it… then one last stroke to cut them off"
} else if musicians.is_paused and podium.is_key_held {
  "Holding the chord"
} else if musicians.performance.is_hushed or (musicians.is_paused and podium.tip is none) {
  "They're waiting for your next stroke"
} else if musicians.is_paused {
  "Holding the chord. Raise the baton to swell it"
} else if repertoire.piece.has_fermata(@beat) {
  "Hold it right there…"
} else {
  repertoire.piece.passage_at(@beat).advice
}

view Progress() {
  <ol class="passages" aria-label="Passages">
    for passage in Passage.all { <PassageProgress passage={passage}/> }
  </ol>
}

view PassageProgress(passage: Passage) {
  beats = repertoire.piece.beats_in(passage)
  given = (musicians.beats_given - repertoire.piece.first_beat_of(passage)).clamp(0, beats)

  <li
    style.flex-grow={passage.bars + 3}
    aria-current={if repertoire.piece.passage_at(@beat) == passage { "step" }}
  >
    {passage.label}
    <span class="track"><span style.width="{given * 100 / beats}%"></span></span>
  </li>
}

view Place() {
  beats_in_bar = repertoire.piece.style.beats_in_bar

  <p class="place">
    <span class="bar">"Bar {@beat / beats_in_bar + 1}"</span>
    for count in 0..beats_in_bar {
      <span class="count" class.lit={musicians.beats_given > 0 and @beat % beats_in_bar == count}>
        "{count + 1}"
      </span>
    }
  </p>
}

view Reading() {
  <p class="reading">
    if musicians.performance.beats.last() is some(last) {
      <span>"{per_minute(last.tempo.beat_length)} bpm"</span>
      <i class="dynamic">{dynamic_mark(last.gesture.loudness)}</i>
      <span>{crispness_name(last.gesture.crispness)}</span>
    } else if not screen.is_listening {
      <span>"Try about {(per_minute(repertoire.piece.beat_length) + 2) / 5 * 5} bpm"</span>
    }
  </p>
}
