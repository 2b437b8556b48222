import ./beats { example }

test "each beat has the tempo or the pause that followed it" {
  expect example(true).marks.map(mark => mark.timing)
    == [:tempo(120), :tempo(150), :pause(2500), :tempo(60)]
  expect example(false).marks.last()?.timing == :stopped
}

test "the figures leave out the pauses and the cut-off" {
  summary = example(true)
  expect summary.duration == 4400 and summary.usual_tempo() == 120
  expect (summary.softest(), summary.loudest()) == (10, 80) and summary.favorite() == :brass
  expect as_clock(59_600) == "1:00" and as_seconds(2500) == "2.5 s"
}
