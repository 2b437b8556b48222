// Which past performances a browser keeps.
import ./recording { Recording }

const finished_kept = 10

// They're numbered as they're kept, since a clock can be put back.
pub data Kept { key id: Text, number: u32, at: Moment, recording: Recording }

pub fn Kept.is_finished(self) -> Bool { @recording.is_finished() }

pub fn next_number(all: [Kept]) -> u32 {
  claim every kept in all { kept.number < result or result == u32.max_value() }

  // Only nonsense in the storage can have got as far as the last number.
  (all.map(kept => kept.number).max() else 0).checked_add(1) else u32.max_value()
}

// The last ten that were finished and the last that was stopped, newest first. Two tabs can give
// out the same number at once, and then the time decides.
pub fn worth_keeping(all: [Kept]) -> List<Kept> {
  claim result.count(kept => kept.is_finished()) == min(10, all.count(kept => kept.is_finished()))
  claim result.count(kept => not kept.is_finished())
    == min(1, all.count(kept => not kept.is_finished()))
  claim every kept in result { all.has(kept) }
  claim every i in 1..result.size { result[i - 1].number >= result[i].number }

  // None is lost while an older one of its kind stays.
  claim every one in all {
    result.has(one) or every kept in result {
      kept.is_finished() != one.is_finished() or kept.number >= one.number
    }
  }

  newest_first(latest(all, true, finished_kept) + latest(all, false, 1))
}

fn latest(all: [Kept], are_finished: Bool, most: Size) -> List<Kept> {
  claim result.size == min(most, all.count(kept => kept.is_finished() == are_finished))
  claim every kept in result { all.has(kept) and kept.is_finished() == are_finished }
  claim every one in all {
    one.is_finished() != are_finished
      or result.has(one)
      or every kept in result { kept.number >= one.number }
  }

  var sorted = newest_first(all.filter(kept => kept.is_finished() == are_finished))
  sorted.truncate(most)
  sorted
}

fn newest_first(all: [Kept]) -> List<Kept> {
  all.sorted_by(kept => (-Int(kept.number), -kept.at.ms()))
}
