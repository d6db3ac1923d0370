// Reads the rule language. A rule starts in the first column, and indented lines continue it.
import ./conditions { Condition, Field }
import ./cross_checks
import ./english
import ./ledger { Kind, Ledger, Place, RuleError }
import ./parts { Name }
import ./rules {
  Combining, Defect, FindingKey, Phrasing, Remedy, Rules, Severity, Topic, TopicKey, remedy_slot,
}
import ./templates { Template }
import ./tokens { Cursor, Mistake, Token }

pub data Source { file: Text, text: Text }

// Reads each rule by itself, and keeps what the checks across rules will need.
type Reader {
  rules: Rules = Rules {},
  parts: List<parts.Declaration> = [],
  plurals: Map<Text, Text> = Map(),
  covered_names: Map<Text, List<Text>> = Map(),  // For each remedy, the names after `covers`.
  phrasing_places: List<List<Place>> = [],  // For each defect, where each of its phrasings starts.
  ledger: Ledger = Ledger.new(),
}
  claim every name: Text {
    if @rules.use_detail(name) { @ledger.has_detail(name) }
  }

pub fn read_rules(sources: [Source]) -> Rules {
  // Once any details are declared, no rule that uses another is accepted.
  claim if succeeds and not result.declared_details.is_empty() {
    every name: Text {
      if result.use_detail(name) { result.declared_details.has(name) }
    }
  }

  var reader = Reader {}
  for source in sources {
    reader.ledger.file = source.file
    reader.read_file(source.text) catch mistake {
      fail RuleError { place: reader.ledger.place(mistake.line), message: mistake.message }
    }
  }

  cross_checks.check_names(reader.rules, reader.ledger, reader.phrasing_places)
  covering = cross_checks.covering_of(reader.rules.remedies, reader.covered_names, reader.ledger)
  inventory = cross_checks.inventory_of(reader.parts, reader.plurals, reader.ledger)
  Rules { ..reader.rules, covering, inventory }
}

fn split_rules(text: Str) -> List<List<Token>> {
  var all_rules = List<List<Token>>()
  for index, line in tokens.split_lines(text) {
    found = tokens.split(line, index + 1)
    if found.is_empty() { continue }
    if not line[0].is_space() {
      all_rules.push(found)
    } else if all_rules.is_empty() {
      fail Mistake { line: index + 1, message: "this line is indented, but continues no rule" }
    } else {
      all_rules[all_rules.size - 1].extend(found)
    }
  }

  all_rules
}

fn Reader.read_file(edit self, text: Str) {
  for rule in split_rules(text) {
    var cursor = Cursor.new(rule, rule[0].line)
    match cursor.word("a rule") {
      "title" => @read_title(edit cursor)
      "severity" => @read_severity(edit cursor)
      "topic" => @read_topic(edit cursor)
      "defect" => @read_defect(edit cursor)
      "remedy" => @read_remedy(edit cursor)
      "detail" => @read_details(edit cursor)
      "part" => @read_part(edit cursor)
      "noun" => @read_noun(edit cursor)
      "combine" => @read_combining(edit cursor)
      "order" => @read_order(edit cursor)
      "paragraphs" => @read_paragraphs(edit cursor)
      else => fail cursor.mistake("no rule starts with \"{rule[0].text}\"")
    }

    cursor.end()
  }
}

fn Reader.read_new_name(edit self, kind: Kind, edit cursor: Cursor) -> Text {
  name = cursor.word("a name for the {kind.name}")
  @ledger.give(:named(kind, name), cursor.line)
  name
}

// Parts, nouns and areas aren't looked up, as rules for every boat may name some that this one
// lacks.
fn Reader.read_condition(edit self, edit cursor: Cursor) -> Condition {
  claim every name: Text {
    if (old @ledger).has_detail(name) { @ledger.has_detail(name) }
  }

  claim if succeeds {
    every name: Text {
      if result.tests_detail(name) { @ledger.has_detail(name) }
    }
  }

  condition = conditions.parse_when(edit cursor)
  for test in condition.tests {
    kind: Kind = match test.field {
      :defect => :defect
      :severity => :severity
      :remedy => :remedy
      :part | :noun | :area => continue
      :detail(name) => {
        @ledger.use_detail(name, test.field_line, test.line)
        continue
      }
    }

    match test.check {
      :one_of(names) | :none_of(names) => for name in names {
        @ledger.use_rule(kind, name, test.line)
      }
      :compare(_, _) => fail Mistake {
        line: test.line,
        message: "test a {kind.name} with is or is not",
      }
    }
  }

  condition
}

fn Reader.read_title(edit self, edit cursor: Cursor) {
  @ledger.give(:title, cursor.line)
  @rules.title = cursor.quoted("a title")
}

fn read_template(edit cursor: Cursor) -> Template {
  text = cursor.quoted("some wording")
  templates.parse(text) catch e { fail cursor.mistake(e.message) }
}

fn Reader.read_severity(edit self, edit cursor: Cursor) {
  var severity = Severity {
    name: @read_new_name(:severity, edit cursor),
    heading: none,
    advice: [],
    verdicts: [],
  }

  while not cursor.is_at_end() {
    if cursor.eat("advise") {
      template = read_template(edit cursor)
      if template.slots() != [remedy_slot] or template.fill(Map()) is not none {
        fail cursor.mistake("advice needs \{remedy} once, outside [ ], and takes no details")
      }

      severity.advice.push(template)
    } else if cursor.eat("judge") {
      template = read_template(edit cursor)
      if not template.slots().is_empty() { fail cursor.mistake("a verdict takes no details") }
      severity.verdicts.push(template)
    } else if cursor.eat("heading") {
      if severity.heading is not none { fail cursor.mistake("a severity takes only one heading") }
      severity.heading = cursor.quoted("a heading")
    } else {
      fail cursor.expected("heading, advise or judge")
    }
  }

  if severity.advice.is_empty() and severity.verdicts.is_empty() {
    fail cursor.expected("advise or judge")
  }

  @rules.severities.push(severity)
}

fn Reader.read_topic(edit self, edit cursor: Cursor) {
  name = @read_new_name(:topic, edit cursor)
  heading = cursor.quoted("a heading")
  condition = @read_condition(edit cursor)
  @rules.topics.push(Topic { name, heading, condition })
}

// Reads a template whose slots are filled by a finding's details.
fn Reader.read_detail_template(edit self, edit cursor: Cursor) -> Template {
  claim every name: Text {
    if (old @ledger).has_detail(name) { @ledger.has_detail(name) }
  }

  claim if succeeds {
    every name: Text {
      if result.has_slot(name) { @ledger.has_detail(name) }
    }
  }

  template = read_template(edit cursor)
  for slot in template.slots() {
    if Field.named(slot) is not :detail(_) { fail cursor.mistake("a detail can't be named {slot}") }
    @ledger.use_detail(slot, cursor.line, cursor.line)
  }

  if template.can_close_sentence() {
    fail cursor.mistake(
      "a defect's or a remedy's wording can't end in . ! or ?, as its sentence may go on"
    )
  }

  template
}

fn Reader.read_defect(edit self, edit cursor: Cursor) {
  var defect = Defect { name: @read_new_name(:defect, edit cursor), phrasings: [] }
  var places = List<Place>()
  loop {
    invariant every name: Text {
      if defect.uses_detail(name) { @ledger.has_detail(name) }
    }

    cursor.keyword("say")
    places.push(@ledger.place(cursor.line))
    template = @read_detail_template(edit cursor)
    condition = @read_condition(edit cursor)
    defect.phrasings.push(Phrasing { template, condition })
    if cursor.is_at_end() { break }
  }

  @rules.defects.push(defect)
  @phrasing_places.push(places)
}

fn Reader.read_remedy(edit self, edit cursor: Cursor) {
  name = @read_new_name(:remedy, edit cursor)
  template = @read_detail_template(edit cursor)
  covered = if cursor.eat("covers") { cursor.word_tokens("a remedy") } else { [] }
  for word in covered { @ledger.use_rule(:remedy, word.text, word.line) }
  @covered_names[name] = covered.map(word => word.text)
  @rules.remedies.push(Remedy { name, template })
}

fn Reader.read_details(edit self, edit cursor: Cursor) {
  for name in cursor.word_tokens("a name for the detail") {
    if Field.named(name.text) is not :detail(_) {
      fail Mistake { line: name.line, message: "a detail can't be named {name.text}" }
    }

    @rules.declared_details.add(name.text)
  }
}

fn read_name(edit cursor: Cursor) -> Name {
  text = cursor.quoted("a name")
  Name.parse(text) else fail cursor.mistake(
    "the name \"{text}\" has to end with its noun, without \"the\"; use located for what follows"
  )
}

fn Reader.read_part(edit self, edit cursor: Cursor) {
  id = @read_new_name(:part, edit cursor)
  var declaration = parts.Declaration { id, name: read_name(edit cursor) }
  while not cursor.is_at_end() {
    if declaration.area is none and cursor.eat("in") {
      declaration.area = cursor.word("an area")
    } else if declaration.location is none and cursor.eat("located") {
      declaration.location = cursor.quoted("a location")
    } else if cursor.eat("plural") {
      declaration.is_plural = true
    } else if cursor.eat("short") {
      declaration.short_names.push(read_name(edit cursor))
      while cursor.eat(",") { declaration.short_names.push(read_name(edit cursor)) }
    } else {
      fail cursor.expected("short, plural, or one each of in and located")
    }
  }

  @parts.push(declaration)
}

fn Reader.read_noun(edit self, edit cursor: Cursor) {
  noun = english.word_key(cursor.word("a noun"))
  @ledger.give(:plural_of(noun), cursor.line)
  cursor.keyword("plural")
  @plurals[noun] = cursor.word("its plural")
}

fn Reader.read_order(edit self, edit cursor: Cursor) {
  if cursor.eat("findings") {
    @ledger.give(:finding_order, cursor.line)
    cursor.keyword("by")
    @rules.finding_order = read_finding_keys(edit cursor)
    return
  }

  if not cursor.eat("topics") { fail cursor.expected("topics or findings") }
  @ledger.give(:topic_order, cursor.line)
  if cursor.is_at_end() { fail cursor.expected("first, by or last") }
  if cursor.eat("first") { @rules.topic_order.first = @read_fixed_topics(edit cursor) }
  if cursor.eat("by") {
    @rules.topic_order.keys = cursor.word_list("severity or count").map(word => {
      TopicKey.from_name(word)
        else fail cursor.mistake("topics go by severity or count, not {word}")
    })
  }

  if cursor.eat("last") { @rules.topic_order.last = @read_fixed_topics(edit cursor) }
}

fn Reader.read_fixed_topics(edit self, edit cursor: Cursor) -> List<Text> {
  names = cursor.word_list("a topic")
  for name in names {
    @ledger.give(:position_of(name), cursor.line)
    @ledger.use_rule(:topic, name, cursor.line)
  }

  names
}

fn read_finding_keys(edit cursor: Cursor) -> List<FindingKey> {
  choices = "severity, part, defect or remedy"
  cursor.word_list(choices).map(word => {
    FindingKey.from_name(word) else fail cursor.mistake("expected {choices}, but found \"{word}\"")
  })
}

// Reads `up to N`, if it comes next.
fn read_limit(edit cursor: Cursor, least: Size) -> Size? {
  if not cursor.eat("up") { return none }
  cursor.keyword("to")
  word = cursor.word("a number")
  if word.to_int() is some(number) and Size.of(number) is some(limit) and limit >= least {
    return limit
  }

  fail cursor.mistake("expected a whole number from {least} up, but found \"{word}\"")
}

fn Reader.read_paragraphs(edit self, edit cursor: Cursor) {
  @ledger.give(:paragraphs, cursor.line)
  if cursor.is_at_end() { fail cursor.expected("by or up to") }
  if cursor.eat("by") { @rules.paragraphs.keys = read_finding_keys(edit cursor) }
  @rules.paragraphs.max_passages = read_limit(edit cursor, 1)
}

fn Reader.read_combining(edit self, edit cursor: Cursor) {
  cursor.keyword("by")
  var shared = List<Field>()
  for word in cursor.word_tokens("something that findings share") {
    invariant every name: Text {
      if shared.has(:detail(name)) { @ledger.has_detail(name) }
    }

    field = Field.named(word.text)
    if field is :detail(name) { @ledger.use_detail(name, word.line, cursor.line) }
    shared.push(field)
  }

  max_findings = read_limit(edit cursor, 2)
  condition = @read_condition(edit cursor)
  @rules.combining.push(Combining { shared, condition, max_findings })
}
