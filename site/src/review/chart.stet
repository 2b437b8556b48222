// The shape of a performance, with the beats running from left to right. The tempo is a line, and
// under it each beat is a bead: tall if it was loud, pointed if it was crisp, and in the color of
// the section that was favored.
import ../music/form { Passage }
import ../music/piece { Piece }
import ../rules/orchestra { Section }
import ./summary { Mark, Summary, as_seconds }

const height = 290.0
const margin = 46.0
const tempo_top = 58.0
const tempo_bottom = 138.0
const bead_middle = 224.0
const tallest_bead = 60.0
const no_lean_color: Literal = "#d9cdbd"

// The tempo's axis runs between round numbers that take in every beat.
data Axes { beat_width: F64, slowest: Int, fastest: Int }

fn Axes.new(summary: Summary, width: F64) -> Axes {
  tempos = summary.tempos()
  Axes {
    beat_width: (width - margin) / F64(max(summary.marks.size, 12)),
    slowest: ((tempos.min() else 100) - 1) / 20 * 20,
    fastest: (tempos.max() else 100) / 20 * 20 + 20,
  }
}

fn Axes.left_of(self, beat: Int) -> F64 { (margin + F64(beat) * @beat_width).round_to(1) }
fn Axes.middle_of(self, beat: Int) -> F64 { (margin + (F64(beat) + 0.5) * @beat_width).round_to(1) }

fn Axes.height_of(self, tempo: Int) -> F64 {
  share = F64(tempo - @slowest) / F64(@fastest - @slowest)
  (tempo_bottom - share * (tempo_bottom - tempo_top)).round_to(1)
}

pub view Chart(summary: Summary, piece: Piece, width: F64) {
  axes = Axes(summary, width)

  <figure>
    <svg viewBox="0 0 {width} {height}" role="img" aria-label="Tempo and loudness, beat by beat">
      for passage in Passage.all {
        <Band passage={passage} piece={piece} axes={axes} beats={summary.marks.size}/>
      }
      <Scales axes={axes} width={width}/>
      <path class="tempo" d={tempo_line(summary, axes)}/>
      for beat, mark in summary.marks key beat {
        <Bead mark={mark} x={axes.middle_of(beat)} width={axes.beat_width}/>
      }
      <Pauses summary={summary} axes={axes} width={width}/>
    </svg>
    <Legend summary={summary}/>
  </figure>
}

view Band(passage: Passage, piece: Piece, axes: Axes, beats: Int) {
  first = piece.first_beat_of(passage)

  if first >= beats { return }

  (left, right) = (axes.left_of(first), axes.left_of(min(first + piece.beats_in(passage), beats)))

  <rect
    class="band"
    class.shaded={Int(passage) % 2 == 1}
    x={left}
    width={right - left}
    height={height}
    rx="4"
  />
  if right - left > 32.0 {
    <text class="passage" x={(left + right) / 2.0} y="15">{passage.label}</text>
  }
}

view Scales(axes: Axes, width: F64) {
  for tempo in [axes.slowest, axes.fastest] {
    <path class="rule" d="M {margin} {axes.height_of(tempo)} H {width}"/>
    <text class="scale tempo-scale" x={margin - 8.0} y={axes.height_of(tempo)}>"{tempo}"</text>
  }
  <text class="scale" x={margin - 8.0} y={(tempo_top + tempo_bottom) / 2.0}>"bpm"</text>
  <path class="rule" d="M {margin} {bead_middle - tallest_bead} H {width}"/>
  <text class="scale dynamic" x={margin - 8.0} y={bead_middle - tallest_bead}>"ff"</text>
  <text class="scale dynamic" x={margin - 8.0} y={bead_middle}>"pp"</text>
}

// The line breaks at a pause. Each stretch starts with a dot, so that a lone beat still shows.
fn tempo_line(summary: Summary, axes: Axes) -> Text {
  var steps = List<Text>()
  for beat, mark in summary.marks {
    tempo = mark.tempo() else continue
    point = "{axes.middle_of(beat)} {axes.height_of(tempo)}"
    is_joined = beat > 0 and summary.marks[beat - 1].tempo() is not none
    steps.push(if is_joined { "L {point}" } else { "M {point} h 0" })
  }

  steps.join(" ")
}

view Bead(mark: Mark, x: F64, width: F64) {
  half_height = 4.0 + (tallest_bead - 4.0) * F64(mark.gesture.loudness) / 100.0
  half_width = min(width * 0.44, 9.0).round_to(1)

  // The control points slide from the corners to the waist, which turns a pill into a spike.
  shoulder = (1.0 - F64(mark.gesture.crispness) / 100.0).round_to(2)

  <path
    class="bead"
    fill={mark.gesture.favorite?.color else no_lean_color}
    transform="translate({x} {bead_middle}) scale({half_width} {half_height.round_to(1)})"
    d="M 0 -1 Q 1 {-shoulder} 1 0 Q 1 {shoulder} 0 1 Q -1 {shoulder} -1 0 Q -1 {-shoulder} 0 -1"
  />
}

// Each pause gets a fermata. Only the longest has its length written, so that no two collide.
view Pauses(summary: Summary, axes: Axes, width: F64) {
  longest = summary.pauses().max()
  labeled = summary.marks.find_where(mark => mark.pause() == longest)

  for beat, mark in summary.marks key beat {
    length = mark.pause() else continue
    x = axes.middle_of(beat)
    <path class="fermata" d="M {x - 6.0} 48 a 6 7 0 0 1 12 0 M {x} 47 h 0.1"/>
    <path class="pause" d="M {x} 54 V {bead_middle - tallest_bead}"/>
    if labeled == beat {
      <text class="pause-length" x={min(x, width - 20.0)} y="34">{as_seconds(length)}</text>
    }
  }
}

view Legend(summary: Summary) {
  <figcaption>
    <span>"Tall is loud, and pointed is crisp."</span>
    for section in Section.all if summary.beats_favoring(section) > 0 {
      <span class="key"><i style.background-color={section.color}></i>{section.label}</span>
    }
    if summary.marks.any(mark => mark.gesture.favorite is none) {
      <span class="key"><i style.background-color={no_lean_color}></i>"Everyone"</span>
    }
  </figcaption>
}
