import ./samples { closing, plain }

const two_strokes = Recording {
  style: :march,
  opus: 9999,
  entries: [
    Entry {
      gesture: Gesture { loudness: 17, crispness: 100, favorite: :brass },
      wait: 60_000,
      hold: Hold { swell: 77, silent_from: 102 },
    },
    closing,
  ],
}

// With a first stroke and a last, they fill a waltz.
type Entries = List<Entry> where it.size <= 114

test "what's packed is unpacked as it was" (style: Style, opus: Opus, first: Entry, rest: Entries) {
  recording = Recording { style, opus, entries: [first] + rest + [closing] }
  expect unpack(pack(recording)) == recording
}

test "the layout is the one that people's links have" {
  expect codec.hex(to_bytes(two_strokes, :full)) == "01270f" + "a67d4d66ffe0d403" + "13ba00ffffd00f"
  expect pack(two_strokes) == "00187a3a4462AScPpn1NZv_g1AMTugD__9AP"
}

test "a whole march is short enough for a link, even with pauses of days or a year" {
  entries = List.filled(153, Entry { gesture: plain, wait: 3 * 86_400_000 }) + [closing]
  var recording = Recording { style: :march, opus: 9999, entries }
  recording.entries[7].wait = 366 * 86_400_000
  expect pack(recording).size == 1863 and unpack(pack(recording)) == recording
}

test "every cut and every changed character is refused" {
  text = pack(two_strokes).into_bytes()
  for at in 0..text.size {
    expect unpack(text[..at]) is none
    for byte in 0..256 {
      var changed = copy text
      changed[at] = u8(byte)
      expect (unpack(changed) is none) == (changed != text)
    }
  }
}

// Whether these bytes open when they have a true seal.
fn opens(hex: Str) -> Bool {
  unpack(seal(codec.base64_url(codec.from_hex(hex) else panic("it's hex")))) is not none
}

test "a text that no conductor could have produced is refused, though its seal is true" {
  (waltz, stroke, last) = ("000001", "13ba00fffff403", "13ba00ffffd00f")
  expect [1, 115].all(count => opens(waltz + stroke.repeat(count) + last))
  expect opens("010001" + stroke.repeat(153) + last) and opens(waltz + "13ba3200fff403" + last)
  for made_up in [
    waltz + stroke.repeat(116) + last,  // More strokes than beats.
    "010001" + stroke.repeat(154) + last,
    waltz + last,  // Too few for a review.
    waltz,
    "020001" + stroke + last,  // No such piece.
    "000000" + stroke + last,
    "002710" + stroke + last,
    waltz + "ef1600fffff403" + last,                       // No such section.
    waltz + "13ba33fffff403" + last,                       // A swell past the loudest.
    waltz + "13ba00ff00f403" + last,                       // A silence that ends before it starts.
    waltz + "13ba00ffff" + "ffffffffffffffffff01" + last,  // A wait of millions of years.
    waltz + stroke + stroke,                               // A wait after the last stroke.
    waltz + stroke.repeat(115) + "13ba05ffffd00f",         // A swell after the cut-off.
    waltz + stroke + last + "00",
  ] {
    expect not opens(made_up)
  }
}

test "no bytes break the reader" (bytes: List<u8>) {
  if from_bytes([0, 0, 1] + bytes + entry_bytes(closing, :full), :full) is some(recording) {
    _ = recording.summary()
  }

  expect unpack(bytes) is none
}
