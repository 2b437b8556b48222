import ../rules/tempo { Tempo }
import ./critic

fn beat(at: Int, loudness: Percent = 50, favorite: Section? = none) -> Beat {
  Beat {
    at,
    gesture: Gesture { loudness, crispness: 0, favorite },
    tempo: Tempo { beat_length: 500 },
  }
}

fn example(is_complete: Bool) -> Summary {
  summarize(
    [
      beat(1000, loudness: 10, favorite: :violins),
      beat(1500, favorite: :brass),
      beat(1900, loudness: 80, favorite: :brass),
      beat(4400),
      beat(5400, loudness: 100),
    ],
    is_complete,
  )
}

test "each beat has the tempo or the pause that followed it" {
  expect example(true).marks.map(mark => mark.timing)
    == [:tempo(120), :tempo(150), :pause(2500), :tempo(60)]
  expect example(false).marks.last()?.timing == :stopped
}

test "the figures leave out the pauses and the cut-off" {
  summary = example(true)
  expect summary.duration == 4400 and summary.usual_tempo() == 120
  expect (summary.softest(), summary.loudest()) == (10, 80) and summary.favorite() == :brass
  expect as_clock(59_600) == "1:00" and as_seconds(2500) == "2.5 s"
}

test "the critic describes what was done" {
  expect critic.headline(example(true)) == "Thunder and Whispers from the Upholstery"
  expect critic.notice(example(true))
    == "The tempo went wherever it pleased, with the players in pursuit. "
      + "There were whispers and there were storms, and the strokes poured like warm custard. "
      + "The hall held its breath for 2.5 s. The brass will be insufferable for weeks."

  racing = summarize(List.filled_by(20, i => beat(i * 300, loudness: 90)), true)
  expect critic.headline(racing) == "Neighbors Bang on the Wall"
  expect critic.notice(racing).starts_with("One could have set a clock by the beat. Hardly a bar")
}

test "the critic has words for a performance that's all pauses, or all at once" {
  halting = summarize([beat(0), beat(9000)], true)
  expect halting.usual_tempo() is none and critic.headline(halting) == "One Chord at a Time"
  expect critic.notice(halting).contains("During a pause of 9.0 s")
  expect summarize([beat(0), beat(0)], false).usual_tempo() == 300
}
