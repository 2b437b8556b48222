// A recording as a short text, for a link or for the browser to keep. People's links have to go on
// opening, so the layout can't change.
//
// It's sealed base64, of the style's byte and the opus's two, and then for each stroke two bytes of
// gesture, three of hold, and its wait as a varint.
import codec
import leb128
import ../music/figures { Style }
import ../music/piece { Opus }
import ../rules/orchestra { Section }
import ../rules/performance { Gesture, Percent }
import ./hold { Hold }
import ./recording { Entry, Recording, Wait, is_possible }
import ./seal { seal, unseal }

// The brief form makes room for a dedication, by writing the two usual holds in fewer bytes. One
// with no silence is 128 plus its swell. One with no swell, whose silence lasts until the next
// stroke, is 127 and when that starts.
pub type Form = full | brief

const no_silence = 128
const lasting_silence: u8 = 127

pub fn pack(recording: Recording) -> Text {
  claim unpack(result) == recording

  // A wait of up to 3 days takes four bytes, and most take two.
  claim if every entry in recording.entries { entry.wait <= 3 * 86_400_000 } { result.size <= 1864 }

  proof reads_back(recording.entries, :full)
  seal(codec.base64_url(to_bytes(recording, :full)))
}

// It's none for a text that's damaged, or that no conductor could have produced.
pub fn unpack(text: [u8]) -> Recording? {
  claim never panics
  claim if unseal(text) is none { result is none }

  from_bytes(try codec.from_base64_exact(try unseal(text), codec.base64_url_safe), :full)
}

pub fn to_bytes(recording: Recording, form: Form) -> List<u8> {
  claim result.size >= 3 and result[3..] == layout(recording.entries, form)
  claim result[0] == Int(recording.style) and result.be16(1) == recording.opus
  claim from_bytes(result, form) == recording and result.size <= 2000

  proof reads_back(recording.entries, form)
  var bytes: List<u8> = [u8(Int(recording.style))]
  bytes.put_be16(u16(recording.opus))
  for entry in recording.entries { bytes.append(entry_bytes(entry, form)) }
  bytes
}

pub fn from_bytes(bytes: [u8], form: Form) -> Recording? {
  style = try Style.all.get(try bytes.first())
  opus = try Opus.of(try bytes.be16(1))
  entries = try read_entries(bytes[3..], form)
  if is_possible(style, entries) { Recording { style, opus, entries } } else { none }
}

fn read_entries(bytes: [u8], form: Form) -> List<Entry>? {
  claim (result is none) == (entries_in(bytes, form) is none)
  claim if result is some(entries) { entries_in(bytes, form) is some(all) and all == entries }

  var entries = List<Entry>(), at = 0
  while at < bytes.size {
    invariant (entries_in(bytes, form) is none) == (entries_in(bytes[at..], form) is none)
    invariant if entries_in(bytes, form) is some(all)
        and entries_in(bytes[at..], form) is some(rest) {
      all == entries + rest
    }

    (entry, size) = try first_entry(bytes[at..], form)
    entries.push(entry)
    at += size
  }

  entries
}

fn entry_bytes(entry: Entry, form: Form) -> List<u8> {
  claim result == entry_layout(entry, form)

  var bytes = List<u8>()
  bytes.put_be16(gesture_code(entry.gesture))
  bytes.append(hold_bytes(entry.hold, form))
  leb128.put(edit bytes, u64(entry.wait))
  bytes
}

// The entry that the bytes start with, and how many of them it takes.
fn first_entry(bytes: [u8], form: Form) -> (Entry, Size)? {
  claim if result is some((_, size)) { 0 < size <= bytes.size }

  gesture = try gesture_of(try bytes.be16(0))
  (hold, hold_size) = try first_hold(bytes[2..], form)
  if gesture.loudness + hold.swell > 100 { return none }
  var size = 2 + hold_size
  wait = try Wait.of(try leb128.read(bytes, edit size))
  (Entry { gesture, wait, hold }, size)
}

fn hold_bytes(hold: Hold, form: Form) -> List<u8> {
  if form == :brief and hold.silent_until == 255 {
    if hold.silent_from == 255 { return [u8(no_silence + hold.swell)] }
    if hold.swell == 0 { return [lasting_silence, hold.silent_from] }
  }

  [u8(hold.swell), hold.silent_from, hold.silent_until]
}

fn first_hold(bytes: [u8], form: Form) -> (Hold, Int)? {
  first = try bytes.first()
  if form == :brief {
    if first >= no_silence {
      return (Hold { swell: try Percent.of(first - no_silence) }, 1)
    }

    if first == lasting_silence { return (Hold { silent_from: try bytes.get(1) }, 2) }
  }

  (silent_from, silent_until) = (try bytes.get(1), try bytes.get(2))
  if silent_from > silent_until { return none }
  (Hold { swell: try Percent.of(first), silent_from, silent_until }, 3)
}

fn gesture_code(gesture: Gesture) -> u16 {
  favorite = if gesture.favorite is some(section) { 1 + Int(section) } else { 0 }
  u16((favorite * 101 + gesture.loudness) * 101 + gesture.crispness)
}

fn gesture_of(code: Int) -> Gesture? {
  require code >= 0

  number = code / (101 * 101)
  favorite: Section? = if number == 0 { none } else { try Section.all.get(number - 1) }
  Gesture { loudness: code / 101 % 101, crispness: code % 101, favorite }
}

spec fn entry_layout(entry: Entry, form: Form) -> [u8] {
  code = gesture_code(entry.gesture)
  [u8(code / 256), u8(code % 256)] + hold_layout(entry.hold, form) + leb128.encoding(entry.wait)
}

spec fn hold_layout(hold: Hold, form: Form) -> [u8] {
  if form == :brief and hold.silent_from == 255 { return [u8(128 + hold.swell)] }
  if form == :brief and hold.swell == 0 and hold.silent_until == 255 {
    return [127, hold.silent_from]
  }

  [u8(hold.swell), hold.silent_from, hold.silent_until]
}

spec fn layout(entries: [Entry], form: Form) -> [u8] {
  entries.flat_map(entry => entry_layout(entry, form))
}

spec fn entries_in(bytes: [u8], form: Form) -> [Entry]? {
  if bytes.is_empty() { return some([]) }
  (entry, size) = try first_entry(bytes, form)
  rest = try entries_in(bytes[size..], form)
  some([entry] + rest)
}

proof fn reads_back(entries: [Entry], form: Form) {
  require entries.size <= 1000
  claim layout(entries, form).size <= 12 * entries.size
  claim if every entry in entries { entry.wait <= 3 * 86_400_000 } {
    layout(entries, form).size <= 9 * entries.size
  }

  claim entries_in(layout(entries, form), form) is some(found) and found == entries

  if entries.is_empty() { return }
  reads_back(entries[1..], form)
  prove layout(entries, form) == entry_layout(entries[0], form) + layout(entries[1..], form)
  varint_is_short(entries[0].wait)
  entry_reads_back(entries[0], layout(entries, form), form)
}

// A stroke that may take more than five bytes in the brief form.
pub spec fn is_drawn_out(entry: Entry) -> Bool {
  entry.wait > 16_000 or entry.hold.silent_from < 255
}

pub proof fn brief_is_short(entries: [Entry]) {
  require entries.size <= 1000 and every entry in entries { entry.wait <= 3 * 86_400_000 }
  claim layout(entries, :brief).size
    <= 5 * entries.size + 4 * entries.count(entry => is_drawn_out(entry))

  if entries.is_empty() { return }
  brief_is_short(entries[1..])
  varint_is_short(entries[0].wait)
}

proof fn varint_is_short(wait: Wait) {
  claim if wait <= 16_000 { leb128.encoding(wait).size <= 2 }
  claim leb128.encoding(wait).size <= if wait <= 3 * 86_400_000 { 4 } else { 7 }
}

proof fn entry_reads_back(entry: Entry, bytes: [u8], form: Form) {
  require entry_layout(entry, form).is_prefix_of(bytes)
  claim first_entry(bytes, form) is some((found, size))
    and found == entry
    and size == entry_layout(entry, form).size
}
