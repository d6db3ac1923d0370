// Conditions, such as `area is rig or deck and moisture > 20`, which choose the findings that a
// topic, a phrasing or a way of combining applies to.
import ./tokens { Cursor }

// Something that a rule can ask about a finding.
pub type Field = part | noun | area | defect | severity | remedy | detail(Text)

pub const built_in_names: List<Text> = ["part", "noun", "area", "defect", "severity", "remedy"]

pub fn Field.named(name: Str) -> Field {
  match name {
    "part" => :part
    "noun" => :noun
    "area" => :area
    "defect" => :defect
    "severity" => :severity
    "remedy" => :remedy
    else => :detail(name)
  }
}

// A finding's values. It may lack an area, a remedy or any detail.
pub type Facts = Map<Field, Text>

pub table Comparison | symbol: Str {
  below              | "<"
  at_most            | "<="
  above              | ">"
  at_least           | ">="
}

pub type Check = one_of(List<Text>) | none_of(List<Text>) | compare(Comparison, F64)

// A test can run over several lines. It starts on `field_line`, and ends on `line`.
pub data Test { field: Field, check: Check, field_line: Int, line: Int }

// Holds if all of its tests do, so one with no tests always holds.
pub data Condition { tests: List<Test> = [] }

// A value that a rule compares with a number, and that isn't one.
pub data NotANumber { value: Text }

// A mention such as @elbow is tested by the part's id, which is what a finding's facts hold. A lone
// @ has no id, so it stands for itself, and matches a finding's "@".
fn parse_value(edit cursor: Cursor) -> Text {
  value = cursor.value()
  if value.names_part and value.text.is_empty() { "@" } else { value.text }
}

fn parse_values(edit cursor: Cursor) -> List<Text> {
  var values: List<Text> = [parse_value(edit cursor)]
  while cursor.eat("or") { values.push(parse_value(edit cursor)) }
  values
}

fn parse_check(edit cursor: Cursor) -> Check {
  if cursor.eat("is") {
    if cursor.eat("not") { return :none_of(parse_values(edit cursor)) }
    return :one_of(parse_values(edit cursor))
  }

  for comparison in Comparison.all {
    if not cursor.eat(comparison.symbol) { continue }
    word = cursor.word("a number")
    limit = word.to_float() else fail cursor.mistake("expected a number, but found \"{word}\"")
    return :compare(comparison, limit)
  }

  fail cursor.expected("is, is not, <, <=, > or >=")
}

// Reads `when` and its tests, if they come next.
pub fn parse_when(edit cursor: Cursor) -> Condition {
  var tests = List<Test>()
  while cursor.eat(if tests.is_empty() { "when" } else { "and" }) {
    field = Field.named(cursor.word("something to test"))
    field_line = cursor.line
    check = parse_check(edit cursor)
    tests.push(Test { field, check, field_line, line: cursor.line })
  }

  Condition { tests }
}

// Whether the test would compare this value with a number, when it isn't one.
pub spec fn Test.is_puzzled_by(self, value: Text?) -> Bool {
  @check is :compare(_, _) and value is some(text) and text.to_float() is none
}

// Whether a field with this value, or with none, passes the test.
pub spec fn Test.accepts(self, value: Text?) -> Bool {
  match @check {
    :one_of(values) => value is some(text) and values.has(text)
    :none_of(values) => not (value is some(text) and values.has(text))
    :compare(comparison, limit) => value is some(text)
      and text.to_float() is some(number)
      and ((number < limit and comparison is :below | :at_most)
        or (number == limit and comparison is :at_most | :at_least)
        or (number > limit and comparison is :at_least | :above))
  }
}

fn Test.holds(self, facts: Facts) -> Bool {
  claim fails == @is_puzzled_by(facts.get(@field))
  claim if succeeds { result == @accepts(facts.get(@field)) }

  value = facts.get(@field) else return @check is :none_of(_)
  match @check {
    :one_of(values) => values.has(value)
    :none_of(values) => not values.has(value)
    :compare(comparison, limit) => {
      number = value.to_float() else fail NotANumber { value }
      match comparison {
        :below => number < limit
        :at_most => number <= limit
        :above => number > limit
        :at_least => number >= limit
      }
    }
  }
}

pub fn Condition.holds(self, facts: Facts) -> Bool {
  claim if fails {
    any test in @tests { test.is_puzzled_by(facts.get(test.field)) }
  }

  claim if succeeds {
    result == every test in @tests { test.accepts(facts.get(test.field)) }
  }

  @tests.all(test => test.holds(facts))
}

// Whether the two have the same tests in the same order, wherever they were written.
pub fn Condition.is_same_as(self, other: Condition) -> Bool {
  if @tests.size != other.tests.size { return false }
  for at, test in @tests {
    if test.field != other.tests[at].field or test.check != other.tests[at].check { return false }
  }

  true
}

pub spec fn Condition.tests_detail(self, name: Text) -> Bool {
  any test in @tests { test.field == :detail(name) }
}

pub fn Condition.tested_details(self) -> List<Text> {
  @tests.filter_map(test => if test.field is :detail(name) { copy name } else { none })
}

pub spec fn Condition.conveys(self, name: Text) -> Bool {
  any test in @tests {
    test.field == :detail(name) and test.check is :one_of(_) | :compare(_, _)
  }
}

// The details that a phrasing conveys by having been chosen. `is not` conveys nothing, since it
// would let a misspelled value through.
pub fn Condition.conveyed_details(self) -> List<Text> {
  claim every name: Text { result.has(name) == @conveys(name) }

  @tests.filter_map(test => {
    if test.field is :detail(name) and test.check is not :none_of(_) { copy name } else { none }
  })
}
