// The shape of a performance, worked out from its strokes. Times are in milliseconds.
import ../rules/orchestra { Section }
import ../rules/performance { Beat, Gesture, Percent }
import ../rules/tempo { per_minute }

// What came after a beat. The last beat of a performance that was stopped early has nothing.
pub type Timing = tempo(per_minute: Int) | pause(length: Int) | stopped

pub data Mark { gesture: Gesture, timing: Timing }

pub fn Mark.tempo(self) -> Int? {
  if @timing is :tempo(tempo) { tempo } else { none }
}

pub fn Mark.pause(self) -> Int? {
  if @timing is :pause(length) { length } else { none }
}

// There's a mark for each beat that sounded, so the stroke that cuts off the last chord has none.
pub data Summary { marks: List<Mark>, duration: Int, is_complete: Bool }

pub fn summarize(beats: [Beat], is_complete: Bool) -> Summary {
  require beats.size >= 2
  claim result.marks.size == beats.size - if is_complete { 1 } else { 0 }
  claim every i, mark in result.marks { mark.gesture == beats[i].gesture }

  marks = List.filled_by(beats.size - if is_complete { 1 } else { 0 }, i => {
    Mark { gesture: beats[i].gesture, timing: timing_of(beats[i], beats.get(i + 1)?.at) }
  })

  Summary { marks, duration: beats[beats.size - 1].at - beats[0].at, is_complete }
}

// Strokes that are quicker than the orchestra can follow count as its top speed.
fn timing_of(beat: Beat, next_at: Int?) -> Timing {
  gap = (next_at else return :stopped) - beat.at
  if gap >= beat.tempo.pause_length() { :pause(gap) } else { :tempo(per_minute(max(gap, 200))) }
}

pub fn Summary.tempos(self) -> List<Int> { @marks.filter_map(mark => mark.tempo()) }
pub fn Summary.pauses(self) -> List<Int> { @marks.filter_map(mark => mark.pause()) }

// The median, so that one stumble doesn't move it. It's none if every beat was a pause.
pub fn Summary.usual_tempo(self) -> Int? {
  tempos = @tempos().sorted()
  tempos.get(tempos.size / 2)
}

pub fn Summary.softest(self) -> Percent { @marks.map(mark => mark.gesture.loudness).min() else 0 }
pub fn Summary.loudest(self) -> Percent { @marks.map(mark => mark.gesture.loudness).max() else 0 }

pub fn Summary.beats_favoring(self, section: Section) -> Int {
  @marks.count(mark => mark.gesture.favorite == section)
}

// The section that was leaned toward for the most beats. A tie goes to the one on the left.
pub fn Summary.favorite(self) -> Section? {
  section = try Section.all.min_by(candidate => -@beats_favoring(candidate))
  if @beats_favoring(section) > 0 { section } else { none }
}

pub fn as_clock(milliseconds: Int) -> Text {
  seconds = (milliseconds + 500) / 1000
  "{seconds / 60}:{(seconds % 60).zero_pad(2)}"
}

pub fn as_seconds(milliseconds: Int) -> Text { "{(F64(milliseconds) / 1000.0).to_fixed(1)} s" }
