import ./tokens

fn parse(text: Str) -> Condition {
  var cursor = Cursor.new(tokens.split(text, 1), 1)
  condition = parse_when(edit cursor)
  cursor.end()
  condition
}

fn holds(text: Str) -> Bool {
  var facts = Facts()
  facts[:area] = "rig"
  facts[:detail("moisture")] = "20"
  facts[:detail("where")] = "the heel"
  parse(text).holds(facts)
}

test holds {
  ""                                   => true
  "when area is rig"                   => true
  "when area is deck or rig"           => true
  "when area is not deck or rig"       => false
  `when where is "the heel"`           => true
  "when moisture > 20"                 => false
  "when moisture >= 20"                => true
  "when moisture < 20"                 => false
  "when moisture <= 20"                => true
  "when moisture < 100"                => true
  "when area is rig and moisture < 10" => false
  "when remedy is replace"             => false
  "when remedy is not replace"         => true
  "when depth < 5"                     => false
}

test "comparing words with a number fails, and isn't just false" {
  expect holds("when where > 3") fails NotANumber { value: "the heel" }
}

test "an @ makes no difference to a `when`, unless it's in quotes or names nothing" {
  expect parse("when on is @elbow").is_same_as(parse("when on is elbow"))
  expect not parse(`when on is "@elbow"`).is_same_as(parse("when on is elbow"))
  expect parse("when on is @").is_same_as(parse(`when on is "@"`))
}

test "a malformed condition is refused" {
  text = each("when", "when area", "when area is", "when a > b", "when a is b and", "when a = b")
  expect parse(text) fails tokens.Mistake { .. }
}

expect built_in_names.all(name => Field.named(name) is not :detail(_))

test "a detail is conveyed by what it is, and not by what it isn't" {
  expect parse("when a is x and b is not y and c > 1 and area is rig").conveyed_details()
    == ["a", "c"]
}
