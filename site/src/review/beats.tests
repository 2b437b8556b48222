// Beats for the tests of the summary and of the critic.
import ../rules/orchestra { Section }
import ../rules/performance { Beat, Gesture, Percent }
import ../rules/tempo { Tempo }
import ./summary { Summary, summarize }

pub fn beat(at: Int, loudness: Percent = 50, favorite: Section? = none) -> Beat {
  Beat {
    at,
    gesture: Gesture { loudness, crispness: 0, favorite },
    tempo: Tempo { beat_length: 500 },
  }
}

pub fn example(is_complete: Bool) -> Summary {
  summarize(
    [
      beat(1000, loudness: 10, favorite: :violins),
      beat(1500, favorite: :brass),
      beat(1900, loudness: 80, favorite: :brass),
      beat(4400),
      beat(5400, loudness: 100),
    ],
    is_complete,
  )
}
