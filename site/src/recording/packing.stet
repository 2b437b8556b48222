// A recording as a short text, for a link or for the browser to keep. People's links have to go on
// opening, so the layout can't change.
//
// It's sealed base64, of the style's byte and the opus's two, and then for each stroke two bytes of
// gesture, three of hold, and its wait as a varint.
import codec
import leb128
import ../music/figures { Style }
import ../music/piece { Opus }
import ../rules/orchestra { Section }
import ../rules/performance { Gesture }
import ./hold { Hold }
import ./recording { Entry, Recording, Wait, is_possible }
import ./seal { seal, unseal }

pub fn pack(recording: Recording) -> Text { seal(codec.base64_url(to_bytes(recording))) }

// It's none for a text that's damaged, or that no conductor could have produced.
pub fn unpack(text: [u8]) -> Recording? {
  from_bytes(try codec.from_base64_exact(try unseal(text), codec.base64_url_safe))
}

fn to_bytes(recording: Recording) -> List<u8> {
  var bytes: List<u8> = [u8(Int(recording.style))]
  bytes.put_be16(u16(recording.opus))
  for entry in recording.entries { bytes.append(entry_bytes(entry)) }
  bytes
}

fn from_bytes(bytes: [u8]) -> Recording? {
  style = try Style.all.get(try bytes.first())
  opus = try Opus.of(try bytes.be16(1))
  var entries = List<Entry>(), at = 3
  while at < bytes.size {
    (entry, size) = try first_entry(bytes[at..])
    entries.push(entry)
    at += size
  }

  if is_possible(style, entries) { Recording { style, opus, entries } } else { none }
}

fn entry_bytes(entry: Entry) -> List<u8> {
  var bytes = List<u8>()
  bytes.put_be16(gesture_code(entry.gesture))
  bytes.extend([u8(entry.hold.swell), entry.hold.silent_from, entry.hold.silent_until])
  leb128.put(edit bytes, u64(entry.wait))
  bytes
}

// The entry that the bytes start with, and how many of them it takes.
fn first_entry(bytes: [u8]) -> (Entry, Size)? {
  if bytes.size < 5 { return none }
  gesture = try gesture_of(try bytes.be16(0))
  (swell, silent_from, silent_until) = (Int(bytes[2]), bytes[3], bytes[4])
  if gesture.loudness + swell > 100 or silent_from > silent_until { return none }
  var size = 5
  wait = try Wait.of(try leb128.read(bytes, edit size))
  (Entry { gesture, wait, hold: Hold { swell, silent_from, silent_until } }, size)
}

fn gesture_code(gesture: Gesture) -> u16 {
  favorite = if gesture.favorite is some(section) { 1 + Int(section) } else { 0 }
  u16((favorite * 101 + gesture.loudness) * 101 + gesture.crispness)
}

fn gesture_of(code: Int) -> Gesture? {
  require code >= 0

  number = code / (101 * 101)
  favorite: Section? = if number == 0 { none } else { try Section.all.get(number - 1) }
  Gesture { loudness: code / 101 % 101, crispness: code % 101, favorite }
}
