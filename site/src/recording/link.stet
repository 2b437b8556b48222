// A link to a performance. It's all in the fragment, which no server is sent.
import ./packing { brief_is_short, is_drawn_out }
import ./parcel { Parcel, spare_bytes_beside, unwrap, wrap }
import ./recording { Recording }

const label = "performance="
const longest_link = 2000

pub type Link = to_piece | to_performance(Parcel) | damaged

// `page` is the page's address, with no query.
pub fn link_to(page: Str, parcel: Parcel) -> Text { "{page}#{label}{wrap(parcel)}" }

// How many bytes of dedication a link to the recording can take.
pub fn spare_bytes_in_link(page: Str, recording: Recording) -> Size {
  spare_bytes_beside(recording, longest_link - "{page}#{label}".size)
}

pub proof fn dedicated_link_is_short(page: Str, parcel: Parcel) {
  require 0 < parcel.dedication.size <= spare_bytes_in_link(page, parcel.recording)
  claim link_to(page, parcel).size <= 2000
}

// 480 bytes hold any 120 characters.
pub proof fn any_dedication_fits(page: Str, recording: Recording) {
  require page.size <= 123 and recording.entries.count(entry => is_drawn_out(entry)) <= 33
  require every entry in recording.entries { entry.wait <= 3 * 86_400_000 }
  claim spare_bytes_in_link(page, recording) >= 480

  brief_is_short(recording.entries)
}

// One changed character can spoil the # or the label, but not both. So an address that has either
// was meant for a performance.
pub fn read_link(address: Str) -> Link {
  claim never panics

  (_, some(fragment)) = address.cut('#') else {
    return if address.contains(label) { :damaged } else { :to_piece }
  }

  parcel = unwrap(fragment.strip_prefix(label) else return :damaged) else return :damaged
  :to_performance(parcel)
}
