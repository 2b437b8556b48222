// The line that's sent with a performance, to say who it's for and who it's from.
import unicode

pub const most_characters = 120

// It's empty if there's none.
pub type Dedication = Text where it.char_count() <= most_characters and is_one_line(it)

fn is_line_break(c: Char) -> Bool { c is '\n'..='\r' | '\u{85}' | '\u{2028}' | '\u{2029}' }

fn is_one_line(text: Str) -> Bool { not text.char_list().any(is_line_break) }

// What's sent, of what was typed.
pub fn trimmed(typed: Dedication) -> Dedication { unicode.trim(typed) }

expect trimmed("  For  Mum \u{3000}") == "For  Mum" and trimmed(" \u{a0}\t") == ""
expect Dedication.of("🎻".repeat(120)) is not none and Dedication.of("W".repeat(121)) is none
