import ./dedication { fit }
import ./hold { Hold }
import ./recording { Entry, Wait }
import ./samples { closing }

const two_strokes = Recording { style: :march, opus: 12, entries: [closing, closing] }

test "a link is damaged once it's cut or changed anywhere past the page's own address" {
  parcel = Parcel { recording: two_strokes, dedication: each("", "For Zoë #1") }
  link = link_to("/", parcel)
  expect read_link(link) == :to_performance(parcel)
  for at in 1..link.size {
    (before, after) = (link[..at], link[at + 1..])
    expect read_link(before) == if at == 1 { :to_piece } else { :damaged }
    for byte in 32..127 {
      changed = "{before}{Char(u8(byte))}{after}"
      expect changed == link or read_link(changed) == :damaged
    }
  }
}

test "a link to a piece isn't damaged, whatever its query" {
  for address in ["/", "/?style=march&opus=12", "/?style=polka&opus", "/?utm_source=post"] {
    expect read_link(address) == :to_piece
  }
}

fn whole_march(wait: Wait, hold: Hold) -> Recording {
  entries = List.filled(153, Entry { ..closing, wait, hold }) + [closing]
  Recording { style: :march, opus: 9999, entries }
}

test "a whole march leaves room for 120 emoji, even with a swell or a silence on every beat" {
  recording = each(
    whole_march(500, Hold {}),
    whole_march(16_000, Hold { swell: 50 }),
    whole_march(16_000, Hold { silent_from: 40 }),
  )
  page = "W".repeat(80)
  expect spare_bytes_in_link(page, recording) >= 480
  expect link_to(page, Parcel { recording, dedication: "🎻".repeat(120) }).size <= 2000
}

test "the box takes just as much as leaves a link within 2,000 characters" {
  recording = whole_march(3 * 86_400_000, Hold { swell: 50, silent_from: 40 })
  page = "W".repeat(each(0..=123))
  taken = fit("a".repeat(120), "", spare_bytes_in_link(page, recording)).text
  expect taken.size < 120 and link_to(page, Parcel { recording, dedication: taken }).size <= 2000
  expect link_to(page, Parcel { recording, dedication: "{taken}a" }).size > 2000
}
