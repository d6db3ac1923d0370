fn texts(line: Str) -> List<Text> { split(line, 1).map(token => token.text) }

test "a line splits into words, quotations and symbols" {
  expect texts(`12 mast where="at the heel" n>=2,x`)
    == ["12", "mast", "where", "=", "at the heel", "n", ">=", "2", ",", "x"]
  expect texts(`"a 2\" gap" "a\\" "b\c"`) == [`a 2" gap`, `a\`, `b\c`]
  expect split(`say "oops`, 7) fails Mistake { line: 7, message: "a quotation isn't closed" }
}

test "a comment needs a space after its #" {
  expect texts("#12 mast # see photo") == ["#12", "mast"]
  expect texts(`"# kept"`) == ["# kept"]
  expect is_blank_or_comment("  # note") and not is_blank_or_comment("#12 mast bent A")
}

test "any kind of line ending ends a line" {
  expect split_lines("\u{feff}a\r\nb\rc\nd") == ["a", "b", "c", "d"]
}

test "any text reads back from a quotation" (text: Text) {
  escaped = text.replace("\\", "\\\\").replace("\"", "\\\"")
  expect texts("\"{escaped}\"") == [text]
}

test "a cursor says what it expected, and where" {
  var cursor = Cursor.new(split("order a, b", 3) + split(`"by"`, 4), 3)
  cursor.keyword("order")
  expect cursor.word_list("a topic") == ["a", "b"]
  expect cursor.keyword("by") fails Mistake { line: 4, message: `expected "by", but found "by"` }
  expect cursor.value("a value") == "by"
  expect cursor.word("a name") fails Mistake { line: 4, message: "expected a name" }
}
