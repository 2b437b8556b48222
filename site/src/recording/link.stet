// A link to a performance. It's all in the fragment, which no server is sent.
import ./parcel { Parcel, unwrap, wrap }

const label = "performance="

pub type Link = to_piece | to_performance(Parcel) | damaged

// `page` is the page's address, with no query.
pub fn link_to(page: Str, parcel: Parcel) -> Text { "{page}#{label}{wrap(parcel)}" }

// One changed character can spoil the # or the label, but not both. So an address that has either
// was meant for a performance.
pub fn read_link(address: Str) -> Link {
  claim never panics

  (_, some(fragment)) = address.cut('#') else {
    return if address.contains(label) { :damaged } else { :to_piece }
  }

  parcel = unwrap(fragment.strip_prefix(label) else return :damaged) else return :damaged
  :to_performance(parcel)
}
