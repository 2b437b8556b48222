// A link to a performance. It's all in the fragment, which no server is sent.
import ./parcel { Parcel, room_beside, unwrap, wrap }
import ./recording { Recording }

const label = "performance="
const longest_link = 2000

pub type Link = to_piece | to_performance(Parcel) | damaged

// `page` is the page's address, with no query.
pub fn link_to(page: Str, parcel: Parcel) -> Text { "{page}#{label}{wrap(parcel)}" }

// How many bytes of dedication a link to the recording has room for.
pub fn room_in_link(page: Str, recording: Recording) -> Size {
  room_beside(recording, longest_link - "{page}#{label}".size)
}

// One changed character can spoil the # or the label, but not both. So an address that has either
// was meant for a performance.
pub fn read_link(address: Str) -> Link {
  claim never panics

  (_, some(fragment)) = address.cut('#') else {
    return if address.contains(label) { :damaged } else { :to_piece }
  }

  parcel = unwrap(fragment.strip_prefix(label) else return :damaged) else return :damaged
  :to_performance(parcel)
}
