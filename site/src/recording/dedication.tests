test "the box counts code points, and takes as many as it can" {
  c = each("W", "ë", "生", "🎻")
  full = c.repeat(120)
  expect fit(full, "") == Fitted { text: full, caret: full.size, is_cut: false }
  expect fit(full + c, "") == Fitted { text: full, caret: full.size, is_cut: true }
}

test "what's entered in the middle gives way to what was there" {
  rest = "W".repeat(115)
  expect fit("Zoë🎻🎺🥁", rest) == Fitted { text: "Zoë🎻🎺" + rest, caret: 12, is_cut: true }
}

test "each kind of line break becomes one space" {
  line_break = each("\n", "\r", "\r\n", "\u{b}", "\u{c}", "\u{85}", "\u{2028}", "\u{2029}")
  expect fit("a{line_break}{line_break}b{line_break}", "c")
    == Fitted { text: "a  b c", caret: 5, is_cut: false }
}

test "the box keeps a line as it is, and says just when it has dropped something" (
  before: Text,
  after: Text,
  padding: u8,
) {
  head = "W".repeat(padding) + before
  fitted = fit(head, after)
  whole = as_one_line(head) + as_one_line(after)
  expect fitted.is_cut == (whole.char_count() > 120)
  expect if fitted.is_cut { fitted.text.char_count() == 120 } else { fitted.text == whole }
  expect fit(fitted.text, "").text == fitted.text
}
