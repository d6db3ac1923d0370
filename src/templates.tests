fn say(template: Str, details: [(Str, Str)], is_plural: Bool = false) -> Text? {
  var values = Map<Text, Phrase>()
  for (name, value) in details { values[name] = [:words(value)] }
  filled = try parse(template).fill(values)
  punctuation.render(filled.phrase, is_plural, part => "part {part}")
}

const corroded = `{is|are} [{degree}] corroded [at {where}] [, for {length}]`

test "words agree with the subject" {
  expect say(corroded, []) == "is corroded"
  expect say(corroded, [], is_plural: true) == "are corroded"
  expect say(`leak{s|}`, [], is_plural: true) == "leak"
}

test "words in square brackets appear only with their details" {
  expect say(corroded, [("degree", "badly"), ("length", "2 m")]) == "is badly corroded, for 2 m"
  expect say(corroded, [("where", "the heel")]) == "is corroded at the heel"
}

test "a template doesn't fit without a detail that it needs" {
  expect say(`has {count} broken strands`, []) is none
}

test "a detail in brackets that were left out isn't counted as used" {
  var values = Map<Text, Phrase>()
  values["a"] = [:part(3)]
  expect parse(`x [{a} by {b}]`).fill(values)?.used == []
  expect parse(`x [by {a}]`).fill(values)
    == Filled { phrase: [:words("x "), :words("by "), :part(3)], used: ["a"] }
}

test "a malformed template is refused" {
  text = each(`a {b`, `a } b`, `a {}`, `{a b}`, `{a|b|c}`, `a [{b}`, `a ]`, `a [b]`, `[{a}] {s|}`)
  expect parse(text) fails BadTemplate { .. }
}
