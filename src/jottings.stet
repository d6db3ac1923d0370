// The findings as they were jotted down, before any rule is consulted:
//
//     LABEL PART DEFECT SEVERITY [REMEDY] [NAME=VALUE ...]
import ./tokens { Cursor, Value }

// One finding's line. Its number identifies the finding, since a label may be repeated.
pub data Jotting { line: Int, text: Text }

// Every line that isn't blank or a comment is a finding, however malformed it is.
pub fn in_lines(lines: [Text]) -> List<Jotting> {
  claim every number: Int {
    result.count(jotting => jotting.line == number)
      == Int(1 <= number <= lines.size and not tokens.is_blank_or_comment(lines[number - 1]))
  }

  var jottings = List<Jotting>()
  for index, text in lines {
    if not tokens.is_blank_or_comment(text) { jottings.push(Jotting { line: index + 1, text }) }
  }

  jottings
}

pub data Entry {
  label: Text,
  part: Text,
  defect: Text,
  severity: Text,
  remedy: Text?,
  details: Map<Text, Value>,
}

pub fn Jotting.parse(self) -> Entry {
  var cursor = Cursor.new(tokens.split(@text, @line), @line)
  label = cursor.word("a label")
  part = cursor.word("a part")
  defect = cursor.word("a defect")
  severity = cursor.word("a severity")
  has_remedy = not cursor.is_at_end() and not cursor.is_followed_by("=")
  remedy: Text? = if has_remedy { cursor.word("a remedy") } else { none }

  var details = Map<Text, Value>()
  while not cursor.is_at_end() {
    if not cursor.is_followed_by("=") { fail cursor.expected("NAME=VALUE") }
    name = cursor.word("a detail's name")
    if details.has(name) { fail cursor.mistake("the detail {name} is given twice") }
    cursor.keyword("=")
    details[name] = cursor.value()
  }

  Entry { label, part, defect, severity, remedy, details }
}
