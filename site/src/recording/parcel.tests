import ../music/figures { Style }
import ../music/piece { Opus }
import ./dedication { trimmed }
import ./hold { Hold }
import ./recording { Entry }
import ./samples { closing, plain }

const each_kind_of_hold = Recording {
  style: :march,
  opus: 12,
  entries: [
    Entry { gesture: plain, wait: 500, hold: Hold { swell: 7 } },
    Entry { gesture: plain, wait: 500, hold: Hold { silent_from: 102 } },
    Entry { gesture: plain, wait: 500, hold: Hold { swell: 7, silent_from: 102 } },
    Entry { gesture: plain, wait: 500, hold: Hold { silent_from: 1, silent_until: 2 } },
    closing,
  ],
}

const for_zoe = Parcel { recording: each_kind_of_hold, dedication: "Zoë" }

type Entries = List<Entry> where it.size <= 114

test "what's wrapped is unwrapped as it was" (style: Style, opus: Opus, rest: Entries, text: Text) {
  recording = Recording { style, opus, entries: [closing] + rest + [closing] }
  for line in [copy text, "<b>Zoë</b> &  100% #1 生日快乐", "🎻".repeat(120), ""] {
    parcel = Parcel { recording, dedication: trimmed(Dedication.of(line) else continue) }
    expect unwrap(wrap(parcel)) == parcel
  }
}

test "the layout is the one that people's links have" {
  expect wrap(Parcel { recording: each_kind_of_hold }) == pack(each_kind_of_hold)
  expect codec.from_base64(wrap(for_zoe)[12..]).map(bytes => codec.hex(bytes))
    == "ff0004"
      + "5a6fc3ab"
      + "01000c"
      + "13ba87f403"
      + "13ba7f66f403"
      + "13ba0766fff403"
      + "13ba000102f403"
      + "13ba80d00f"
  expect unwrap(wrap(for_zoe)) == for_zoe
}

test "every cut and every changed character is refused" {
  text = wrap(for_zoe).into_bytes()
  for at in 0..text.size {
    expect unwrap(text[..at]) is none
    for byte in 0..256 {
      var changed = copy text
      changed[at] = u8(byte)
      expect (unwrap(changed) is none) == (changed != text)
    }
  }
}

// Whether these bytes open when they have a true seal.
fn opens(hex: Str) -> Bool {
  unwrap(seal(codec.base64_url(codec.from_hex(hex) else panic("it's hex")))) is not none
}

test "a text that Copy link couldn't have given is refused, though its seal is true" {
  (waltz, last) = ("000001", "13ba80d00f")
  performance = waltz + "13ba80f403" + last
  expect opens("ff000157" + performance) and opens("ff0078" + "57".repeat(120) + performance)
  for made_up in [
    "ff0079" + "57".repeat(121) + performance,  // Too long.
    "ff0000" + performance,                     // Empty.
    "ff00025720" + performance,                 // A space at its end.
    "ff0003570a57" + performance,               // Two lines.
    "ff000557e280a857" + performance,
    "ff0001c3" + performance,  // Half a character.
    "ffffff57" + performance,  // It runs past the end.
    "fe000157" + performance,
    "ff000157",                                // No performance.
    "ff000157" + waltz + "13bab3f403" + last,  // A swell past the loudest.
    performance,                               // Only a dedicated one is brief.
  ] {
    expect not opens(made_up)
  }
}

test "no bytes break the reader" (bytes: List<u8>) {
  _ = read_dedicated(bytes)
  _ = read_dedicated([255, 0, 1, 87, 0, 0, 1] + bytes)
}
