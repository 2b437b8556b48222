// The line that's sent with a performance, to say who it's for and who it's from.
import unicode

pub const most_characters = 120

// It's empty if there's none.
pub type Dedication = Text where it.char_count() <= most_characters and is_one_line(it)

fn is_line_break(c: Char) -> Bool { c is '\n'..='\r' | '\u{85}' | '\u{2028}' | '\u{2029}' }

pub fn is_one_line(text: Str) -> Bool { not text.char_list().any(is_line_break) }

pub type Cut = box_is_full | link_is_full

// What the box holds after an edit, the byte that its caret goes before, and why any was left out.
pub data Fitted { text: Dedication, caret: Int, cut: Cut? = none }

// Takes the text on each side of the caret. What has just been entered ends there, so that's what
// gives way, and not what was in the box already. `spare_bytes` is how many bytes the link can
// take.
pub fn fit(before: Str, after: Str, spare_bytes: Size) -> Fitted {
  spec whole = as_one_line(before) + as_one_line(after)
  claim never panics
  claim result.text.size <= spare_bytes and result.text.char_count() <= 120

  // It takes all that fits, and never drops anything without saying so.
  claim (result.cut is none) == (whole.char_count() <= 120 and whole.size <= spare_bytes)
  claim if result.cut is none { result.text == whole }

  (head, tail) = (as_one_line(before), as_one_line(after))
  kept_tail = tail.first_chars(most_characters).first_bytes(spare_bytes)
  kept_head = head.first_chars(most_characters - kept_tail.char_count())
    .first_bytes(spare_bytes - kept_tail.size)
  text = kept_head + kept_tail
  cut: Cut = if text.char_count() == most_characters { :box_is_full } else { :link_is_full }
  Fitted {
    text,
    caret: kept_head.size,
    cut: if text.size < head.size + tail.size { cut } else { none },
  }
}

fn as_one_line(text: Str) -> Text {
  claim is_one_line(result)

  var line = ""
  for c in text.replace("\r\n", "\n").chars {
    line.push_char(if is_line_break(c) { ' ' } else { c })
  }

  line
}

pub fn is_trimmed(text: Str) -> Bool { unicode.trim(text) == text }

// What's sent, of what was typed.
pub fn trimmed(typed: Dedication) -> Dedication {
  claim never panics
  claim result.size <= typed.size and is_trimmed(result)
  claim if is_trimmed(typed) { result == typed }

  line = unicode.trim(typed)
  prove every at in 0..=typed.size {
    if appears_at(typed, line, at) { is_one_line(line) }
  } by {
    part_is_one_line(typed, line, at)
  }

  line
}

proof fn part_is_one_line(text: Str, part: Str, at: Int) {
  require is_one_line(text)
  claim if appears_at(text, part, at) { is_one_line(part) }

  if part.is_empty() or not appears_at(text, part, at) { return }
  utf8_match(text, part, at)
  utf8_chars_cut(text, at + part.size)
  utf8_chars_cut(text.bytes[..at + part.size], at)
}

expect trimmed("  For  Mum \u{3000}") == "For  Mum" and trimmed(" \u{a0}\t") == ""
expect Dedication.of("🎻".repeat(120)) is not none and Dedication.of("W".repeat(121)) is none
