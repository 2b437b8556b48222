const ample = 480

test "the box counts code points, and takes as many as it can" {
  c = each("W", "ë", "生", "🎻")
  full = c.repeat(120)
  expect fit(full, "", ample) == Fitted { text: full, caret: full.size }
  expect fit(full + c, "", ample) == Fitted { text: full, caret: full.size, cut: :box_is_full }
}

test "what's entered in the middle gives way to what was there" {
  rest = "W".repeat(115)
  expect fit("Zoë🎻🎺🥁", rest, ample)
    == Fitted { text: "Zoë🎻🎺" + rest, caret: 12, cut: :box_is_full }
}

test "where the link has less room, the box takes the whole characters that fit" {
  expect fit("Zoë🎻🎺", "!", 12) == Fitted { text: "Zoë🎻!", caret: 8, cut: :link_is_full }
  expect fit("Zoë🎻🎺", "!", 13) == Fitted { text: "Zoë🎻🎺!", caret: 12 }
  expect fit("a", "", 0) == Fitted { text: "", caret: 0, cut: :link_is_full }
}

test "each kind of line break becomes one space" {
  line_break = each("\n", "\r", "\r\n", "\u{b}", "\u{c}", "\u{85}", "\u{2028}", "\u{2029}")
  expect fit("a{line_break}{line_break}b{line_break}", "c", ample)
    == Fitted { text: "a  b c", caret: 5 }
}

test "the box keeps a line as it is, and says just when it has dropped something" (
  before: Text,
  after: Text,
  padding: u8,
) {
  head = "W".repeat(padding) + before
  fitted = fit(head, after, ample)
  whole = as_one_line(head) + as_one_line(after)
  expect (fitted.cut == :box_is_full) == (whole.char_count() > 120)
  expect if fitted.cut is not none { fitted.text.char_count() == 120 } else { fitted.text == whole }
  expect fit(fitted.text, "", ample).text == fitted.text
}
