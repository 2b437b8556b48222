import test_tabs
import ./conductor { FakeSpeakers, on_the_podium, prompt, tap_beats }
import ./speakers { Speakers }

with test_tabs, Speakers = FakeSpeakers {}

test "each passage's advice comes with its first stroke" {
  set_time_limit(120s)
  tab = on_the_podium()
  var given = 0
  for (stroke, advice) in [
    (1, "Set your tempo"),
    (31, "Lean toward the woodwinds"),
    (55, "Small and smooth, for the cellos"),
    (79, "Slow down, and hold the last beat"),
    (85, "Big strokes now!"),
    (109, "Broaden, and bring it home"),
  ] {
    tap_beats(tab, stroke - 1 - given, each_lasting: 200ms)
    expect prompt(tab) != advice
    tap_beats(tab, 1, each_lasting: 200ms)
    expect prompt(tab) == advice
    given = stroke
  }
}
