import unicode

fn texts(line: Str) -> List<Text> { split(line, 1).map(token => token.text) }

test "a line splits into words, quotations and symbols" {
  expect texts(`12 mast where="at the heel" n>=2,x`)
    == ["12", "mast", "where", "=", "at the heel", "n", ">=", "2", ",", "x"]
  expect texts(`"a 2\" gap" "a\\" "b\c"`) == [`a 2" gap`, `a\`, `b\c`]
  expect split(`say "oops`, 7) fails Mistake { line: 7, message: "a quotation isn't closed" }
}

test "a comment needs a space after its #" {
  expect texts("#12 mast # see photo") == ["#12", "mast"]
  expect texts(`"# kept"`) == ["# kept"]
  expect is_blank_or_comment("  # note") and not is_blank_or_comment("#12 mast bent A")
}

test "any kind of line ending ends a line" {
  expect split_lines("\u{feff}a\r\nb\rc\nd") == ["a", "b", "c", "d"]
}

test "a comment ends at any whitespace that isn't a space or a tab, and at nothing else" {
  for code in 0..0x3100 {
    c = Char.of(u32(code)) else panic("surrogates come later")
    is_break = c.is_space() and c != '\t' and unicode.category(c) is not :space_separator
    kept = split_lines("# note{c}1 mast bent").filter(line => not is_blank_or_comment(line))
    expect (code, kept) == (code, if is_break { ["1 mast bent"] } else { [] })
  }
}

test "any text reads back from a quotation" (text: Text) {
  escaped = text.replace("\\", "\\\\").replace("\"", "\\\"")
  expect texts("\"{escaped}\"") == [text]
}

test "a cursor says what it expected, and where" {
  var cursor = Cursor.new(split("order a, b", 3) + split(`"by"`, 4), 3)
  cursor.keyword("order")
  expect cursor.word_list("a topic") == ["a", "b"]
  expect cursor.keyword("by") fails Mistake { line: 4, message: `expected "by", but found "by"` }
  expect cursor.value() == Value { text: "by", names_part: false }
  expect cursor.word("a name") fails Mistake { line: 4, message: "expected a name" }
}
