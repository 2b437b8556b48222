import ./samples { closing }

fn waltz(number: u32, is_finished: Bool, at: u32 = 0) -> Kept {
  entries = List.filled(if is_finished { 116 } else { 115 }, closing)
  Kept {
    id: "{number} at {at}",
    number,
    at: Moment.checked_from_ms(at) else panic("it's in 1970"),
    recording: Recording { style: :waltz, opus: 1, entries },
  }
}

type Session = List<(Bool, u32)> where it.size <= 24

test "the last ten finished and the last stopped are kept, whatever the clock says" (
  more: Session,
) {
  var shelf = List<Kept>(), finished = List<u32>(), stopped = List<u32>()
  for (is_finished, at) in List.filled(9, (true, u32.max_value())) + more {
    number = next_number(shelf)
    shelf = worth_keeping(shelf + [waltz(number, is_finished, at: at)])
    if is_finished { finished.push(number) } else { stopped = [number] }
    if finished.size > 10 { _ = finished.remove(0) }
    expect shelf.map(kept => kept.number) == (finished + stopped).sorted().reversed()
  }
}

test "the time decides between two that have one number" {
  (earlier, later) = (waltz(u32.max_value(), false, at: 5), waltz(u32.max_value(), false, at: 6))
  expect worth_keeping([earlier, later]) == [later] and worth_keeping([later, earlier]) == [later]
  expect next_number([earlier]) == later.number and worth_keeping([]).is_empty()
}
