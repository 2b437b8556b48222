// A recording as a short text, for a link or for the browser to keep. People's links have to go on
// opening, so the layout can't change.
//
// It's sealed base64, of the style's byte and the opus's two, and then for each stroke two bytes of
// gesture, three of hold, and its wait as a varint.
import codec
import leb128
import ../music/figures { Style }
import ../music/piece { Opus }
import ../rules/orchestra { Section }
import ../rules/performance { Gesture }
import ./hold { Hold }
import ./recording { Entry, Recording, Wait, is_possible }
import ./seal { seal, unseal }

pub fn pack(recording: Recording) -> Text {
  claim unpack(result) == recording

  // A wait of up to 3 days takes four bytes, and most take two.
  claim if every entry in recording.entries { entry.wait <= 3 * 86_400_000 } { result.size <= 1864 }

  proof reads_back(recording.entries)
  seal(codec.base64_url(to_bytes(recording)))
}

// It's none for a text that's damaged, or that no conductor could have produced.
pub fn unpack(text: [u8]) -> Recording? {
  claim never panics
  claim if unseal(text) is none { result is none }

  from_bytes(try codec.from_base64_exact(try unseal(text), codec.base64_url_safe))
}

fn to_bytes(recording: Recording) -> List<u8> {
  claim result.size >= 3 and result[3..] == layout(recording.entries)
  claim result[0] == Int(recording.style) and result.be16(1) == recording.opus

  var bytes: List<u8> = [u8(Int(recording.style))]
  bytes.put_be16(u16(recording.opus))
  for entry in recording.entries { bytes.append(entry_bytes(entry)) }
  bytes
}

fn from_bytes(bytes: [u8]) -> Recording? {
  style = try Style.all.get(try bytes.first())
  opus = try Opus.of(try bytes.be16(1))
  entries = try read_entries(bytes[3..])
  if is_possible(style, entries) { Recording { style, opus, entries } } else { none }
}

fn read_entries(bytes: [u8]) -> List<Entry>? {
  claim (result is none) == (entries_in(bytes) is none)
  claim if result is some(entries) { entries_in(bytes) is some(all) and all == entries }

  var entries = List<Entry>(), at = 0
  while at < bytes.size {
    invariant (entries_in(bytes) is none) == (entries_in(bytes[at..]) is none)
    invariant if entries_in(bytes) is some(all) and entries_in(bytes[at..]) is some(rest) {
      all == entries + rest
    }

    (entry, size) = try first_entry(bytes[at..])
    entries.push(entry)
    at += size
  }

  entries
}

fn entry_bytes(entry: Entry) -> List<u8> {
  claim result == entry_layout(entry)

  var bytes = List<u8>()
  bytes.put_be16(gesture_code(entry.gesture))
  bytes.extend([u8(entry.hold.swell), entry.hold.silent_from, entry.hold.silent_until])
  leb128.put(edit bytes, u64(entry.wait))
  bytes
}

// The entry that the bytes start with, and how many of them it takes.
fn first_entry(bytes: [u8]) -> (Entry, Size)? {
  claim if result is some((_, size)) { 0 < size <= bytes.size }

  if bytes.size < 5 { return none }
  gesture = try gesture_of(try bytes.be16(0))
  (swell, silent_from, silent_until) = (Int(bytes[2]), bytes[3], bytes[4])
  if gesture.loudness + swell > 100 or silent_from > silent_until { return none }
  var size = 5
  wait = try Wait.of(try leb128.read(bytes, edit size))
  (Entry { gesture, wait, hold: Hold { swell, silent_from, silent_until } }, size)
}

fn gesture_code(gesture: Gesture) -> u16 {
  favorite = if gesture.favorite is some(section) { 1 + Int(section) } else { 0 }
  u16((favorite * 101 + gesture.loudness) * 101 + gesture.crispness)
}

fn gesture_of(code: Int) -> Gesture? {
  require code >= 0

  number = code / (101 * 101)
  favorite: Section? = if number == 0 { none } else { try Section.all.get(number - 1) }
  Gesture { loudness: code / 101 % 101, crispness: code % 101, favorite }
}

spec fn entry_layout(entry: Entry) -> [u8] {
  (code, hold) = (gesture_code(entry.gesture), entry.hold)
  [u8(code / 256), u8(code % 256), u8(hold.swell), hold.silent_from, hold.silent_until]
    + leb128.encoding(entry.wait)
}

spec fn layout(entries: [Entry]) -> [u8] { entries.flat_map(entry => entry_layout(entry)) }

spec fn entries_in(bytes: [u8]) -> [Entry]? {
  if bytes.is_empty() { return some([]) }
  (entry, size) = try first_entry(bytes)
  rest = try entries_in(bytes[size..])
  some([entry] + rest)
}

proof fn reads_back(entries: [Entry]) {
  require entries.size <= 1000
  claim layout(entries).size <= 12 * entries.size
  claim if every entry in entries { entry.wait <= 3 * 86_400_000 } {
    layout(entries).size <= 9 * entries.size
  }

  claim entries_in(layout(entries)) is some(found) and found == entries

  if entries.is_empty() { return }
  reads_back(entries[1..])
  prove layout(entries) == entry_layout(entries[0]) + layout(entries[1..])
  varint_is_short(entries[0].wait)
  entry_reads_back(entries[0], layout(entries))
}

proof fn varint_is_short(wait: Wait) {
  claim leb128.encoding(wait).size <= if wait <= 3 * 86_400_000 { 4 } else { 7 }
}

proof fn entry_reads_back(entry: Entry, bytes: [u8]) {
  require entry_layout(entry).is_prefix_of(bytes)
  claim first_entry(bytes) is some((found, size))
    and found == entry
    and size == entry_layout(entry).size
}
