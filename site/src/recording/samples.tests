// Strokes and links for the tests that need a recording, whatever is in it.
import ../rules/performance { Gesture }
import ./recording { Entry, last_wait }

pub const plain = Gesture { loudness: 50, crispness: 0 }

// A recording can end with this.
pub const closing = Entry { gesture: plain, wait: last_wait }

// This was sent before there were dedications. Its three beats are p, mf and ff.
pub const old_link = "/#performance=0020b106b00cAAABB-QA___0Az0nAP__9ANPsQD__9AP"
