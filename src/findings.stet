// Applies the rules to each finding on its own, to choose its topic and its wording. A finding that
// they can't express in full is set aside, with the reason.
import ./conditions { Facts, NotANumber }
import ./jottings { Entry, Jotting }
import ./rules { Combining, Defect, Rules }
import ./templates { Filled, Phrase }
import ./tokens { Mistake }

// Each Size is a position in one of the rules' lists.
pub data Finding {
  line: Int,
  label: Text,
  topic: Size,
  part: Size,
  defect: Size,
  severity: Size,
  observation: Phrase,
  treatment: Treatment?,

  // For each way of combining, what another finding has to share, or none if it doesn't apply.
  shared_values: List<List<Text>?>,
}

pub data Treatment { remedy: Size, phrase: Phrase }
pub data Unhandled { jotting: Jotting, reason: Text }
pub data Triage { findings: List<Finding>, unhandled: List<Unhandled> }

data Inexpressible { reason: Text }

fn unknown(kind: Str, name: Str) -> Inexpressible {
  Inexpressible { reason: "unknown {kind} \"{name}\"" }
}

pub fn triage(rules: Rules, jottings: [Jotting]) -> Triage {
  claim every line: Int {
    result.findings.count(each => each.line == line)
        + result.unhandled.count(each => each.jotting.line == line)
      == jottings.count(each => each.line == line)
  }

  var findings = List<Finding>(), unhandled = List<Unhandled>(), label_lines = Map<Text, Int>()
  for jotting in jottings {
    finding = interpret(rules, jotting, edit label_lines) catch e {
      reason = match e {
        Mistake(mistake) => mistake.message
        Inexpressible(why) => why.reason
        NotANumber(wrong) => "a rule compares \"{wrong.value}\" with a number, and it isn't one"
      }

      unhandled.push(Unhandled { jotting, reason })
      continue
    }

    findings.push(finding)
  }

  Triage { findings, unhandled }
}

fn interpret(rules: Rules, jotting: Jotting, edit label_lines: Map<Text, Int>) -> Finding {
  claim if succeeds { result.line == jotting.line }

  entry = jotting.parse()
  if label_lines.get(entry.label) is some(line) {
    fail Inexpressible { reason: "the label {entry.label} was already used on line {line}" }
  }

  label_lines[entry.label] = jotting.line
  part = rules.inventory.find(entry.part) else fail unknown("part", entry.part)
  defect = rules.defects.find_where(each => each.name == entry.defect)
    else fail unknown("defect", entry.defect)
  severity = choose_severity(rules, entry)

  facts = facts_of(rules, entry, part)
  values = values_of(rules, entry)
  (treatment, in_remedy) = choose_treatment(rules, entry, values)
  observation = choose_phrasing(rules.defects[defect], facts, values, in_remedy)
  topic = rules.topics.find_where(each => each.condition.holds(facts))
    else fail Inexpressible { reason: "no topic takes it" }

  Finding {
    line: jotting.line,
    label: entry.label,
    topic,
    part,
    defect,
    severity,
    observation,
    treatment,
    shared_values: rules.combining.map(rule => shared_values(rule, facts)),
  }
}

fn choose_severity(rules: Rules, entry: Entry) -> Size {
  at = rules.severities.find_where(each => each.name == entry.severity)
    else fail unknown("severity", entry.severity)
  if entry.remedy is none and rules.severities[at].verdicts.is_empty() {
    fail Inexpressible { reason: "severity {entry.severity} needs a remedy" }
  }

  if entry.remedy is not none and rules.severities[at].advice.is_empty() {
    fail Inexpressible { reason: "severity {entry.severity} has no way to advise a remedy" }
  }

  at
}

fn facts_of(rules: Rules, entry: Entry, part: Size) -> Facts {
  var facts = Facts()
  facts[:part] = entry.part
  facts[:noun] = rules.inventory.parts[part].name.noun
  facts[:defect] = entry.defect
  facts[:severity] = entry.severity
  if rules.inventory.parts[part].area is some(area) { facts[:area] = area }
  if entry.remedy is some(remedy) { facts[:remedy] = remedy }
  for name, detail in entry.details { facts[:detail(name)] = detail.text }
  facts
}

fn shared_values(rule: Combining, facts: Facts) -> List<Text>? {
  if not rule.shared.all(field => facts.has(field)) or not rule.condition.holds(facts) {
    return none
  }

  rule.shared.map(field => facts[field])
}

// What each detail puts in a template's slot.
fn values_of(rules: Rules, entry: Entry) -> Map<Text, Phrase> {
  var values = Map<Text, Phrase>()
  for name, detail in entry.details {
    values[name] = if detail.names_part {
      [:part(rules.inventory.find(detail.text) else fail unknown("part", detail.text))]
    } else {
      [:words(detail.text)]
    }
  }

  values
}

// Also returns the names of the details that the remedy's wording shows.
fn choose_treatment(
  rules: Rules,
  entry: Entry,
  values: Map<Text, Phrase>,
) -> (Treatment?, List<Text>) {
  name = entry.remedy else return (none, [])
  remedy = rules.remedies.find_where(each => each.name == name) else fail unknown("remedy", name)
  Filled { phrase, used } = rules.remedies[remedy].template.fill(values)
    else fail Inexpressible { reason: "the remedy {name} needs a detail that's missing" }
  (Treatment { remedy, phrase }, used)
}

// Returns the first phrasing that applies and leaves no detail unsaid.
fn choose_phrasing(
  defect: Defect,
  facts: Facts,
  values: Map<Text, Phrase>,
  in_remedy: [Text],
) -> Phrase {
  var first_unsaid: Text? = none
  for phrasing in defect.phrasings {
    filled = phrasing.template.fill(values) else continue
    if not phrasing.condition.holds(facts) { continue }

    said = filled.used + phrasing.condition.conveyed_details() + in_remedy
    names = values.keys()
    unsaid = names.first_where(name => not said.has(name)) else return filled.phrase
    if first_unsaid is none { first_unsaid = unsaid }
  }

  name = first_unsaid else fail Inexpressible {
    reason: "no phrasing of {defect.name} applies; it may need another detail",
  }

  fail Inexpressible { reason: "phrasing it as {defect.name} would leave out the detail {name}" }
}
