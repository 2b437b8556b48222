// Writes the morning's notice. The critic describes, and never gives marks.
import ../rules/expression { dynamic_mark }
import ./summary { Summary, as_seconds }

type Pace = halting | slow | moderate | fast
type Volume = quiet | middling | loud | varied | extreme

pub fn headline(summary: Summary) -> Str {
  if not summary.is_complete { return "Maestro Leaves to Put the Kettle On" }
  headline_for(pace_of(summary), volume_of(summary))
}

pub fn notice(summary: Summary) -> Text {
  remarks: List<Text> = [
    on_pace(summary),
    on_volume(volume_of(summary)),
    on_crispness(summary),
    on_pauses(summary),
    on_favorite(summary),
  ]
  remarks.join(" ")
}

fn pace_of(summary: Summary) -> Pace {
  tempo = summary.usual_tempo() else return :halting
  if tempo < 90 { :slow } else if tempo <= 145 { :moderate } else { :fast }
}

fn volume_of(summary: Summary) -> Volume {
  (softest, loudest) = middle_range(summary.marks.map(mark => Int(mark.gesture.loudness)))
  if loudest - softest >= 45 {
    return if has_both_extremes(summary) { :extreme } else { :varied }
  }

  if loudest < 35 { :quiet } else if softest > 60 { :loud } else { :middling }
}

// It goes by the marks that the review shows as its Loudness.
fn has_both_extremes(summary: Summary) -> Bool {
  dynamic_mark(summary.softest()) is "pp" | "p" and dynamic_mark(summary.loudest()) is "f" | "ff"
}

// The lowest and the highest, leaving out a tenth at each end as slips of the hand.
fn middle_range(values: [Int]) -> (Int, Int) {
  sorted = values.sorted()
  (sorted[sorted.size / 10], sorted[sorted.size - 1 - sorted.size / 10])
}

table headline_for(pace: Pace, volume: Volume) -> Str {
  :halting | _         => "One Chord at a Time"
  :slow    | :quiet    => "A Lullaby for the Ages"
  :slow    | :loud     => "Monumental, and in No Hurry"
  :slow    | _         => "Every Note Savored"
  :fast    | :quiet    => "Mice in the Attic"
  :fast    | :loud     => "Neighbors Bang on the Wall"
  :fast    | _         => "A Gallop Round the Living Room"
  _        | :quiet    => "Elegance, Without Waking the Cat"
  _        | :loud     => "Teacups Rattle in Triumph"
  _        | :varied   => "Light and Shade on the Chaise Longue"
  _        | :extreme  => "Thunder and Whispers from the Upholstery"
  _        | :middling => "A Safe Pair of Slippers"
}

fn on_pace(summary: Summary) -> Str {
  if summary.tempos().is_empty() { return "Of a tempo there was no sign." }
  (slowest, fastest) = middle_range(summary.tempos())
  if fastest * 100 <= slowest * 120 { return "One could have set a clock by the beat." }
  if fastest * 100 <= slowest * 160 { return "The tempo breathed like a sleeping spaniel." }
  "The tempo went wherever it pleased, with the players in pursuit."
}

table on_volume(volume: Volume) -> Str {
  :quiet    => "The playing seldom rose above a murmur,"
  :middling => "The volume was kept civil,"
  :loud     => "Hardly a bar was less than tremendous,"
  :varied   => "The volume rose and sank like a soufflé,"
  :extreme  => "There were whispers and there were storms,"
}

fn on_crispness(summary: Summary) -> Str {
  crisp_beats = summary.marks.count(mark => mark.gesture.crispness > 66)
  smooth_beats = summary.marks.count(mark => mark.gesture.crispness <= 33)
  if crisp_beats * 3 > summary.marks.size * 2 {
    return "and the strokes snapped like ginger biscuits."
  }

  if smooth_beats * 3 > summary.marks.size * 2 {
    return "and the strokes poured like warm custard."
  }

  "and the wrist had both silk and steel in it."
}

fn on_pauses(summary: Summary) -> Text {
  longest = summary.pauses().max() else return "Nobody was given time to cough."
  if longest < 6000 { return "The hall held its breath for {as_seconds(longest)}." }
  "During a pause of {as_seconds(longest)}, a bassoonist turned blue."
}

fn on_favorite(summary: Summary) -> Text {
  section = summary.favorite() else return "No section can complain of favoritism."
  "The {section.label.lower_ascii()} will be insufferable for weeks."
}
