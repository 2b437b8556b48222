import ../rules/performance { Gesture }
import ./recording { Entry, Recording, last_wait }

const stroke = Entry { gesture: Gesture { loudness: 50, crispness: 0 }, wait: last_wait }
const two_strokes = Recording { style: :march, opus: 12, entries: [stroke, stroke] }

test "a link is damaged once it's cut or changed anywhere past the page's own address" {
  parcel = Parcel { recording: two_strokes, dedication: each("", "For Zoë #1") }
  link = link_to("/", parcel)
  expect read_link(link) == :to_performance(parcel)
  for at in 1..link.size {
    (before, after) = (link[..at], link[at + 1..])
    expect read_link(before) == if at == 1 { :to_piece } else { :damaged }
    for byte in 32..127 {
      changed = "{before}{Char(u8(byte))}{after}"
      expect changed == link or read_link(changed) == :damaged
    }
  }
}

test "a link to a piece isn't damaged, whatever its query" {
  for address in ["/", "/?style=march&opus=12", "/?style=polka&opus", "/?utm_source=post"] {
    expect read_link(address) == :to_piece
  }
}
