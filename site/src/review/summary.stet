// The shape of a performance, worked out from its strokes. Times are in milliseconds.
import ../rules/orchestra { Section }
import ../rules/performance { Beat, Gesture, Percent }
import ../rules/tempo { per_minute }

// What came after a beat. The last beat of a performance that was stopped early has nothing.
pub type Timing = tempo(per_minute: Int) | pause(length: Int) | stopped

pub data Mark { gesture: Gesture, timing: Timing }

pub fn Mark.tempo(self) -> Int? {
  if @timing is :tempo(tempo) { tempo } else { none }
}

pub fn Mark.pause(self) -> Int? {
  if @timing is :pause(length) { length } else { none }
}

// There's a mark for each beat that sounded, so the stroke that cuts off the last chord has none.
pub data Summary { marks: List<Mark>, duration: Int, is_complete: Bool }

pub fn summarize(beats: [Beat], is_complete: Bool) -> Summary {
  require beats.size >= 2
  claim result.marks.size == beats.size - if is_complete { 1 } else { 0 }
  claim every i, mark in result.marks { mark.gesture == beats[i].gesture }

  // A steady beat has no pauses in it, down to 30 a minute, whatever the orchestra had expected.
  spec is_steady = every i in 1..beats.size {
    every j in 1..beats.size {
      wait_before(i, beats) <= 2000 and wait_before(i, beats) * 4 <= wait_before(j, beats) * 5
    }
  }

  claim if is_steady and beats.size > 2 {
    every mark in result.marks { mark.timing is not :pause(_) }
  }

  // No real pause is hidden. A wait is one if it's 3½ seconds long, or if the orchestra took it for
  // one and it's half as long again as the waits on each side.
  claim every i in 1..beats.size {
    wait = wait_before(i, beats)
    stands_out = wait >= max(1200, beats[i - 1].tempo.beat_length * 7 / 4)
      and (i == 1 or wait * 2 >= wait_before(i - 1, beats) * 3)
      and (i == beats.size - 1 or wait * 2 >= wait_before(i + 1, beats) * 3)
    if wait >= 3500 or stands_out {
      result.marks[i - 1].timing is :pause(length) and length == wait
    }
  }

  marks = List.filled_by(beats.size - if is_complete { 1 } else { 0 }, i => {
    Mark { gesture: beats[i].gesture, timing: timing_of(beats, i) }
  })

  Summary { marks, duration: beats[beats.size - 1].at - beats[0].at, is_complete }
}

spec fn wait_before(i: Int, beats: [Beat]) -> Int { beats[i].at - beats[i - 1].at }

// Strokes that are quicker than the orchestra can follow count as its top speed.
fn timing_of(beats: [Beat], i: Int) -> Timing {
  gap = gap_after(beats, i) else return :stopped
  is_slow_beat =
    keeps_time(gap, gap_after(beats, i - 1)) or keeps_time(gap, gap_after(beats, i + 1))
  if gap >= beats[i].tempo.pause_length() and not is_slow_beat { return :pause(gap) }
  :tempo(per_minute(max(gap, 200)))
}

fn gap_after(beats: [Beat], i: Int) -> Int? { (try beats.get(i + 1)).at - (try beats.get(i)).at }

// The orchestra takes the start of a slow tempo for pauses, but the chart has hindsight. Two waits
// in a row that are within a quarter of each other are beats, unless both are too slow to follow.
fn keeps_time(gap: Int, neighbor: Int?) -> Bool {
  other = neighbor else return false
  min(gap, other) <= 2000 and max(gap, other) * 4 <= min(gap, other) * 5
}

pub fn Summary.tempos(self) -> List<Int> { @marks.filter_map(mark => mark.tempo()) }
pub fn Summary.pauses(self) -> List<Int> { @marks.filter_map(mark => mark.pause()) }

// The median, so that one stumble doesn't move it. It's none if every beat was a pause.
pub fn Summary.usual_tempo(self) -> Int? {
  tempos = @tempos().sorted()
  tempos.get(tempos.size / 2)
}

pub fn Summary.softest(self) -> Percent { @marks.map(mark => mark.gesture.loudness).min() else 0 }
pub fn Summary.loudest(self) -> Percent { @marks.map(mark => mark.gesture.loudness).max() else 0 }

pub fn Summary.beats_favoring(self, section: Section) -> Int {
  @marks.count(mark => mark.gesture.favorite == section)
}

// The section that was leaned toward for the most beats. A tie goes to the one on the left.
pub fn Summary.favorite(self) -> Section? {
  section = try Section.all.min_by(candidate => -@beats_favoring(candidate))
  if @beats_favoring(section) > 0 { section } else { none }
}

pub fn as_clock(milliseconds: Int) -> Text {
  seconds = (milliseconds + 500) / 1000
  "{seconds / 60}:{(seconds % 60).zero_pad(2)}"
}

pub fn as_seconds(milliseconds: Int) -> Text { "{(F64(milliseconds) / 1000.0).to_fixed(1)} s" }
