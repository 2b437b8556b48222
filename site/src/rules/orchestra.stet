// Who plays. The sections are listed as they sit, from the conductor's left.
pub table Section | label: Str    | color: Literal {
  violins         | "Violins"     | "#f2b45a"
  woodwinds       | "Woodwinds"   | "#7fd1a8"
  percussion      | "Percussion"  | "#c9a7f5"
  brass           | "Brass"       | "#ff8a70"
  low_strings     | "Low strings" | "#7db8f0"
}

// A part plays one note at a time. Its range is in MIDI numbers, where 60 is middle C.
pub table Part  | section: Section | lowest: Int | highest: Int {
  first_violin  | :violins         | 55          | 96
  second_violin | :violins         | 55          | 84
  viola         | :violins         | 48          | 79
  flute         | :woodwinds       | 60          | 98
  clarinet      | :woodwinds       | 50          | 89
  bassoon       | :woodwinds       | 34          | 70
  timpani       | :percussion      | 40          | 55
  snare         | :percussion      | 60          | 60
  cymbals       | :percussion      | 60          | 60
  trumpet       | :brass           | 54          | 86
  horn          | :brass           | 46          | 77
  tuba          | :brass           | 28          | 58
  cello         | :low_strings     | 36          | 77
  double_bass   | :low_strings     | 28          | 55
}
