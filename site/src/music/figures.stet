// The shapes that tunes are built from. A figure fills one bar. It's written in rungs of the
// chord's ladder, so it fits any chord and is still recognized when it comes back on another.
pub table Style | label: Str | beats_in_bar: Int {
  waltz         | "Waltz"    | 3
  march         | "March"    | 4
}

// A step is on its rung, on the scale's next note above it, or a semitone below it.
pub type Offset = on | above | below
pub data Step { offset: Offset, rung: Int, ticks: Int }

// A phrase opens with a call, goes on with an answer, and takes a run at its ending.
pub data Figures { calls: List<List<Step>>, answers: List<List<Step>>, runs: List<List<Step>> }

pub fn on(rung: Int, ticks: Int) -> Step { Step { offset: :on, rung, ticks } }
fn above(rung: Int, ticks: Int) -> Step { Step { offset: :above, rung, ticks } }
fn below(rung: Int, ticks: Int) -> Step { Step { offset: :below, rung, ticks } }

pub fn Style.figures(self) -> Figures {
  if self == :waltz { waltz_figures } else { march_figures }
}

const waltz_figures = Figures {
  calls: [
    [on(0, 4), on(1, 4), on(2, 4)],
    [on(0, 6), below(0, 2), on(0, 4)],
    [on(0, 6), above(0, 2), on(1, 4)],
    [on(0, 4), below(0, 2), on(0, 2), on(1, 2), on(2, 2)],
    [on(0, 2), above(0, 2), on(0, 2), below(0, 2), on(0, 4)],
    [on(0, 4), on(2, 6), on(1, 2)],
  ],
  answers: [
    [on(0, 8), on(-1, 4)],
    [on(0, 8), on(1, 4)],
    [on(0, 4), on(0, 4), on(-1, 4)],
    [on(0, 6), above(-1, 2), on(-1, 4)],
    [on(0, 4), on(-1, 4), on(-2, 4)],
    [above(0, 4), on(0, 8)],
  ],
  runs: [
    [on(0, 2), above(-1, 2), on(-1, 2), above(-2, 2), on(-2, 4)],
    [on(0, 2), above(0, 2), on(1, 2), above(1, 2), on(2, 2), on(1, 2)],
    [on(0, 2), on(1, 2), on(2, 2), on(1, 2), on(0, 2), on(-1, 2)],
  ],
}

const march_figures = Figures {
  calls: [
    [on(0, 3), on(0, 1), on(0, 4), on(1, 4), on(2, 4)],
    [on(0, 4), on(0, 3), below(0, 1), on(0, 4), on(1, 4)],
    [on(0, 6), on(-1, 2), on(0, 3), above(0, 1), on(1, 4)],
    [on(0, 2), on(0, 1), on(0, 1), on(0, 2), on(1, 2), on(2, 4), on(1, 4)],
    [on(0, 4), on(-1, 3), on(-1, 1), on(0, 4), on(1, 4)],
    [on(0, 3), above(0, 1), on(1, 3), above(1, 1), on(2, 4), on(0, 4)],
  ],
  answers: [
    [on(0, 8), on(-1, 4), on(0, 4)],
    [on(0, 3), above(-1, 1), on(-1, 4), on(-2, 8)],
    [on(0, 4), on(0, 4), on(-1, 8)],
    [on(0, 6), above(0, 2), on(0, 4), on(-1, 4)],
    [on(0, 8), on(1, 6), on(0, 2)],
  ],
  runs: [
    [on(0, 2), above(0, 2), on(1, 2), above(1, 2), on(2, 4), on(1, 4)],
    [on(0, 3), above(-1, 1), on(-1, 3), above(-2, 1), on(-2, 4), on(-1, 4)],
    [on(0, 2), below(0, 2), on(0, 2), on(1, 2), on(0, 2), above(-1, 2), on(-1, 4)],
  ],
}

test "every figure fills its bar" {
  for style in Style.all {
    figures = style.figures()
    for figure in figures.calls + figures.answers + figures.runs {
      expect figure.sum(step => step.ticks) == style.beats_in_bar * 4
    }
  }
}
