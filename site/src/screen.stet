// Which screen the page is on, and the ways from one to another.
import ./musicians
import ./recording/dedication { Dedication }
import ./recording/replay { bow_time }
import ./recording/showing { Showing }
import ./repertoire

pub type Phase = choosing | conducting | bowing(Showing) | reviewing(Showing) | listening(Showing)

pub var phase = Phase.choosing

pub live is_listening = @phase is :listening(_)
pub live is_bowing = @phase is :bowing(_) or (@is_listening and musicians.performance.is_over())
pub live is_playing = @phase == :conducting or (@is_listening and not @is_bowing)

pub fn show_podium() { @phase = :conducting }
pub fn show_bow(showing: Showing) { @phase = :bowing(showing) }
pub fn show_replay(showing: Showing) { @phase = :listening(showing) }

// Whatever is sounding goes on, so the applause can die away over the review.
pub fn show_review(showing: Showing) { @phase = :reviewing(showing) }

task take_a_bow {
  run while @phase is :bowing(_)

  await sleep(Duration.from_ms(bow_time))
  if copy @phase is :bowing(showing) { show_review(showing) }
}

pub fn cut_to_program() {
  cut_off()
  @phase = :choosing
}

pub fn cut_to_review(showing: Showing) {
  cut_off()
  show_review(showing)
}

// The orchestra is at rest already on the first screen.
fn cut_off() {
  if @phase != :choosing { musicians.rest() }
}

// The address may have been a link to the performance that's being left.
pub fn back_to_program() {
  repertoire.put_piece_in_address()
  cut_to_program()
}

// The recording's piece goes on the stands, for Listen and Encore.
pub fn open_review(showing: Showing) {
  repertoire.put_on_stands(showing.recording.style, showing.recording.opus)
  cut_to_review(showing)
}

pub fn dedicate(typed: Dedication) {
  // It changes neither the performance, nor a dedication that came with one.
  claim if old @phase is :reviewing(shown) and shown.is_own {
    @phase == :reviewing(Showing { ..shown, dedication: typed })
  } else {
    @phase == old @phase
  }

  if edit @phase is :reviewing(showing) and showing.is_own { showing.dedication = typed }
}
