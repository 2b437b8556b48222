import test_tabs { BrowserTab, css, open_tab }
import ../conductor { FakeSpeakers, figures, give_thirteen_beats, on_the_podium }
import ../recording/recording { Entry, Recording, Wait, last_wait }
import ../recording/samples { old_link }
import ../rules/expression { dynamic_mark }
import ../rules/performance { Gesture, Percent }
import ../speakers { Speakers }
import ./beats { beat, example }
import ./summary { Mark, Timing, summarize }

fn words_of(tab: BrowserTab) -> Text {
  tab.texts(css(".review h2, .notice")).join(" ").lower_ascii()
}

test "there are no whispers in mf to ff" with test_tabs, Speakers = FakeSpeakers {} {
  tab = on_the_podium()
  give_thirteen_beats(tab, halfway: ["up", "up"])
  expect figures(tab)[2] == "mf to ff" and not words_of(tab).contains("whisper")
  expect words_of(tab).contains("the volume rose and sank")
}

test "there are no storms in pp to mf" with test_tabs, Speakers = FakeSpeakers {} {
  tab = on_the_podium()
  for _ in 0..3 { tab.press("down") }
  give_thirteen_beats(tab, halfway: ["up", "up", "up"])
  expect figures(tab)[2] == "pp to mf"
  expect not words_of(tab).contains("storm") and not words_of(tab).contains("thunder")
}

test "an old link that has both keeps its figures and its notice"
    with test_tabs, Speakers = FakeSpeakers {} {
  tab = open_tab(old_link)
  expect figures(tab) == ["0:01", "120 bpm", "p to ff", "None", "Violins"]
  expect words_of(tab).contains("there were whispers and there were storms")
}

// The notice and the headline of a finished performance, beside the ends of its Loudness.
fn expect_true_words(loudnesses: [Percent], timing: Timing) {
  marks = loudnesses.map(loudness => Mark { gesture: Gesture { loudness, crispness: 0 }, timing })
  summary = Summary { marks, duration: 1000, is_complete: true }
  words = "{headline(summary)} {notice(summary)}".lower_ascii()
  if words.contains("whisper") { expect dynamic_mark(summary.softest()) is "pp" | "p" }
  if words.contains("storm") or words.contains("thunder") {
    expect dynamic_mark(summary.loudest()) is "f" | "ff"
  }
}

test "at any pace and any two loudnesses, whispers take pp or p, and storms take f or ff" {
  timing = each(Timing.pause(3000), :tempo(60), :tempo(120), :tempo(200))
  for softest in 0..=100 {
    for loudest in softest..=100 { expect_true_words([softest, loudest], timing) }
  }
}

test "so they do in any performance" (first: Percent, others: List<Percent>) {
  expect_true_words([first] + others, :tempo(120))
}

test "the critic describes what was done" {
  expect headline(example(true)) == "Thunder and Whispers from the Upholstery"
  expect notice(example(true))
    == "The tempo went wherever it pleased, with the players in pursuit. "
      + "There were whispers and there were storms, and the strokes poured like warm custard. "
      + "The hall held its breath for 2.5 s. The brass will be insufferable for weeks."

  racing = summarize(List.filled_by(20, i => beat(i * 300, loudness: 90)), true)
  expect headline(racing) == "Neighbors Bang on the Wall"
  expect notice(racing).starts_with("One could have set a clock by the beat. Hardly a bar")
}

test "the critic has words for a performance that's all pauses, or all at once" {
  halting = summarize([beat(0), beat(9000)], true)
  expect halting.usual_tempo() is none and headline(halting) == "One Chord at a Time"
  expect notice(halting).contains("During a pause of 9.0 s")
  expect summarize([beat(0), beat(0)], false).usual_tempo() == 300
}

// The headline of a whole waltz, whose 116 strokes change their loudness halfway.
fn headline_of_waltz(beat_length: Wait, first: Percent, second: Percent) -> Str {
  entries = List.filled_by(116, i => {
    gesture = Gesture { loudness: if i < 58 { first } else { second }, crispness: 0 }
    Entry { gesture, wait: if i < 115 { beat_length } else { last_wait } }
  })

  headline(Recording { style: :waltz, opus: 1, entries }.summary())
}

test "each pace and each loudness has its headline" {
  // These are what the keys give for pp, mf and ff.
  (pp, mf, ff) = (Percent(0), Percent(54), Percent(100))
  expect [pp, mf, ff].map(level => headline_of_waltz(1000, level, level))
    == ["A Lullaby for the Ages", "Every Note Savored", "Monumental, and in No Hurry"]
  expect [pp, mf, ff].map(level => headline_of_waltz(500, level, level))
    == ["Elegance, Without Waking the Cat", "A Safe Pair of Slippers", "Teacups Rattle in Triumph"]
  expect [pp, mf, ff].map(level => headline_of_waltz(300, level, level))
    == ["Mice in the Attic", "A Gallop Round the Living Room", "Neighbors Bang on the Wall"]
  expect headline_of_waltz(500, mf, ff) == "Light and Shade on the Chaise Longue"
}
