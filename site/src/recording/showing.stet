// A performance that's being reviewed or listened to. Its dedication is held here and nowhere else,
// so it can't outlast the review or turn up on another performance.
import unicode
import ./dedication { Dedication, trimmed }
import ./parcel { Parcel, unwrap, wrap }
import ./recording { Recording }

pub data Showing {
  recording: Recording,
  is_own: Bool,
  // For one's own performance, it's what has been typed. Otherwise it's what was sent.
  dedication: Dedication,
  // It has just been conducted, and the browser wouldn't keep it.
  is_unkept: Bool = false,
}

pub fn Showing.own(recording: Recording) -> Showing {
  Showing { recording, is_own: true, dedication: "" }
}

pub fn Showing.received(parcel: Parcel) -> Showing {
  Showing { recording: parcel.recording, is_own: false, dedication: parcel.dedication }
}

pub fn Showing.to_send(self) -> Parcel {
  claim result.recording == @recording and result.dedication == unicode.trim(@dedication)
  claim unwrap(wrap(result)) == result

  Parcel { recording: @recording, dedication: trimmed(@dedication) }
}

// The dedication that came with it, if one did.
pub fn Showing.inscription(self) -> Text? {
  if @is_own or @dedication.is_empty() { none } else { @dedication }
}
