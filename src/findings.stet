// Applies the rules to each finding on its own, to choose its topic and its wording. A finding that
// they can't express in full is set aside, with the reason.
import ./conditions { Facts, Field, NotANumber }
import ./expressing
import ./jottings { Entry, Jotting }
import ./parts { Part }
import ./rules { Combining, Defect, Phrasing, Rules }
import ./templates { Filled, Phrase, Saying }
import ./tokens { Mistake }

// Each Size is a position in one of the rules' lists.
pub data Finding {
  line: Int,
  label: Text,
  topic: Size,
  part: Size,
  defect: Size,
  severity: Size,
  observation: Phrase,
  treatment: Treatment?,

  // For each way of combining, what another finding has to share, or none if it doesn't apply.
  shared_values: List<List<Text>?>,
}

pub data Unhandled { jotting: Jotting, reason: Text }
pub data Triage { findings: List<Finding>, unhandled: List<Unhandled> }

// `phrase` has the values of the details that the remedy shows, and `detail_names` says which those
// are. `detailed` is what the remedy says, if it shows any.
pub type Treatment {
  pub readonly remedy: Size,
  pub readonly phrase: Phrase,
  pub readonly detail_names: List<Text>,
  pub readonly detailed: Saying?,
}
  claim (@detailed is not none) == @shows_detail()
  claim if @shows_detail() {
    if templates.saying(@phrase) returns said { @detailed == said }
  }

fn Treatment.new(remedy: Size, take phrase: Phrase, detail_names: [Text]) -> Treatment {
  shows_detail = phrase.any(piece => piece is :detail(_) | :part(_))
  detailed: Saying? = if shows_detail { templates.saying(phrase) } else { none }
  Treatment { remedy, phrase, detail_names, detailed }
}

pub spec fn Treatment.shows_detail(self) -> Bool {
  any piece in @phrase { piece is :detail(_) | :part(_) }
}

// Whether the other's remedy shows a detail if this one's does, in the same words and of the same
// parts.
pub spec fn Finding.can_share_advice(self, other: Finding) -> Bool {
  opaque
  if @treatment is some(ours) and ours.shows_detail() {
    other.treatment is some(theirs) and theirs.detailed == ours.detailed
  }
}

data Inexpressible { reason: Text }

fn unknown(kind: Str, name: Str) -> Inexpressible {
  Inexpressible { reason: "unknown {kind} \"{name}\"" }
}

pub fn triage(rules: Rules, jottings: [Jotting]) -> Triage {
  claim every line: Int {
    result.findings.count(each => each.line == line)
        + result.unhandled.count(each => each.jotting.line == line)
      == jottings.count(each => each.line == line)
  }

  claim every at, jotting in jottings {
    if expressing.is_good(rules, jotting, jottings[..at]) {
      any finding in result.findings { finding.line == jotting.line }
    }
  }

  claim every finding in result.findings {
    any jotting in jottings { expressing.comes_from(finding, rules, jotting) }
  }

  var findings = List<Finding>(), unhandled = List<Unhandled>(), label_lines = Map<Text, Int>()
  for at, jotting in jottings {
    invariant every label, _ in label_lines {
      any earlier in jottings[..at] { expressing.has_label(earlier, label) }
    }

    finding = interpret(rules, jotting, edit label_lines) catch e {
      reason = match e {
        Mistake(mistake) => mistake.message
        Inexpressible(why) => why.reason
        NotANumber(wrong) => "a rule compares \"{wrong.value}\" with a number, and it isn't one"
      }

      unhandled.push(Unhandled { jotting, reason })
      continue
    }

    findings.push(finding)
  }

  Triage { findings, unhandled }
}

fn interpret(rules: Rules, jotting: Jotting, edit label_lines: Map<Text, Int>) -> Finding {
  claim if succeeds { result.line == jotting.line }
  claim if succeeds { expressing.comes_from(result, rules, jotting) }
  claim every label, _ in label_lines {
    (old label_lines).has(label) or expressing.has_label(jotting, label)
  }

  claim if expressing.entry_in(jotting) is some(entry) and not (old label_lines).has(entry.label) {
    if expressing.can_express(rules, entry) { succeeds }
  }

  entry = jotting.parse()
  if label_lines.get(entry.label) is some(line) {
    fail Inexpressible { reason: "the label {entry.label} was already used on line {line}" }
  }

  label_lines[entry.label] = jotting.line
  express(rules, entry, jotting.line)
}

fn express(rules: Rules, entry: Entry, line: Int) -> Finding {
  claim if succeeds {
    result.line == line and expressing.is_true_to(result, rules, entry)
  }

  claim if expressing.can_express(rules, entry) { succeeds }

  part = rules.inventory.find(entry.part) else fail unknown("part", entry.part)
  defect = rules.defects.find_where(each => each.name == entry.defect)
    else fail unknown("defect", entry.defect)
  severity = choose_severity(rules, entry)

  facts = facts_of(entry, rules.inventory.parts[part])
  (observation, treatment) = choose_words(
    rules,
    entry,
    rules.defects[defect],
    facts,
    proof_only(rules.inventory.parts[part]),
  )
  topic = choose_topic(rules, facts)

  Finding {
    line,
    label: entry.label,
    topic,
    part,
    defect,
    severity,
    observation,
    treatment,
    shared_values: shared_values(rules.combining, facts),
  }
}

fn choose_words(
  rules: Rules,
  entry: Entry,
  defect: Defect,
  facts: Facts,
  part: ProofOnly<Part>,
) -> (Phrase, Treatment?) {
  proved require every field: Field { facts.get(field) == expressing.fact(entry, part, field) }
  claim if expressing.can_be_worded(rules, entry, part, defect) { succeeds }
  claim if succeeds {
    expressing.has_right_words(result.0, result.1, rules, entry, part, defect)
  }

  values = values_of(rules, entry)
  treatment = choose_treatment(rules, entry, values)
  in_remedy = if treatment is some(given) { given.detail_names[..] } else { [] }
  prove every phrasing: Phrasing {
    says_all(phrasing, facts, values, in_remedy) == expressing.suits(phrasing, rules, entry, part)
  }

  prove every name, detail in entry.details {
    if in_remedy.has(name) {
      treatment is some(given) and expressing.has_detail(given.phrase, rules.inventory, detail)
    }
  }

  observation = choose_phrasing(defect, facts, values, in_remedy, proof_only(entry), part)
  (observation, treatment)
}

fn choose_severity(rules: Rules, entry: Entry) -> Size {
  claim succeeds == expressing.severity_can_judge(rules, entry)

  at = rules.severities.find_where(each => each.name == entry.severity)
    else fail unknown("severity", entry.severity)
  if entry.remedy is none and rules.severities[at].verdicts.is_empty() {
    fail Inexpressible { reason: "severity {entry.severity} needs a remedy" }
  }

  if entry.remedy is not none and rules.severities[at].advice.is_empty() {
    fail Inexpressible { reason: "severity {entry.severity} has no way to advise a remedy" }
  }

  at
}

fn choose_topic(rules: Rules, facts: Facts) -> Size {
  for at, topic in rules.topics {
    if topic.condition.holds(facts) { return at }
  }

  fail Inexpressible { reason: "no topic takes it" }
}

fn facts_of(entry: Entry, part: Part) -> Facts {
  claim every field: Field { result.get(field) == expressing.fact(entry, part, field) }

  var facts = Facts()
  facts[:part] = entry.part
  facts[:noun] = part.name.strict.noun
  facts[:defect] = entry.defect
  facts[:severity] = entry.severity
  if part.area is some(area) { facts[:area] = area }
  if entry.remedy is some(remedy) { facts[:remedy] = remedy }
  for name, detail in entry.details {
    invariant every field: Field {
      facts.get(field)
        == if field is :detail(left) and _rest.has(left) {
          none
        } else {
          expressing.fact(entry, part, field)
        }
    }

    facts[:detail(name)] = detail.text
  }

  facts
}

fn shared_values(combining: [Combining], facts: Facts) -> List<List<Text>?> {
  var values = List<List<Text>?>()
  for rule in combining {
    applies = rule.shared.all(field => facts.has(field)) and rule.condition.holds(facts)
    values.push(if applies { rule.shared.map(field => facts[field]) } else { none })
  }

  values
}

// What each detail puts in a template's slot.
fn values_of(rules: Rules, entry: Entry) -> Map<Text, Phrase> {
  claim succeeds == expressing.names_known_parts(rules.inventory, entry)
  claim if succeeds {
    every name: Text { result.has(name) == entry.details.has(name) }
  }

  claim if succeeds {
    every name, detail in entry.details {
      expressing.has_detail(result[name], rules.inventory, detail)
    }
  }

  var values = Map<Text, Phrase>()
  for name, detail in entry.details {
    values[name] = if detail.names_part {
      [:part(rules.inventory.find(detail.text) else fail unknown("part", detail.text))]
    } else {
      [:detail(detail.text)]
    }
  }

  values
}

fn choose_treatment(rules: Rules, entry: Entry, values: Map<Text, Phrase>) -> Treatment? {
  proved require every name: Text { values.has(name) == entry.details.has(name) }
  claim succeeds == expressing.remedy_can_be_worded(rules, entry)
  claim if succeeds {
    every name: Text {
      (result is some(given) and given.detail_names.has(name))
        == expressing.remedy_shows(rules, entry, name)
    }
  }

  name = entry.remedy else return none
  remedy = rules.remedies.find_where(each => each.name == name) else fail unknown("remedy", name)
  Filled { phrase, used } = rules.remedies[remedy].template.fill(values)
    else fail Inexpressible { reason: "the remedy {name} needs a detail that's missing" }
  Treatment(remedy, phrase, used)
}

spec fn says_all(
  phrasing: Phrasing,
  facts: Facts,
  values: Map<Text, Phrase>,
  in_remedy: [Text],
) -> Bool {
  (every test in phrasing.condition.tests { test.accepts(facts.get(test.field)) })
    and phrasing.template.can_take(values)
    and every name, _ in values {
      phrasing.template.shows(values, name)
        or phrasing.condition.conveys(name)
        or in_remedy.has(name)
    }
}

// Returns the first phrasing that applies and leaves no detail unsaid. Once the finding has met a
// `when`, only phrasings with the same one are tried, since any other may be milder.
fn choose_phrasing(
  defect: Defect,
  facts: Facts,
  values: Map<Text, Phrase>,
  in_remedy: [Text],
  entry: ProofOnly<Entry>,
  part: ProofOnly<Part>,
) -> Phrase {
  proved require every field: Field { facts.get(field) == expressing.fact(entry, part, field) }
  claim if fails {
    (every at in 0..defect.phrasings.size {
      expressing.is_barred(defect, at, entry, part)
        or not says_all(defect.phrasings[at], facts, values, in_remedy)
    })
      or any phrasing in defect.phrasings {
        any test in phrasing.condition.tests { test.is_puzzled_by(facts.get(test.field)) }
      }
  }

  claim if succeeds {
    any at in 0..defect.phrasings.size {
      says_all(defect.phrasings[at], facts, values, in_remedy)
        and not expressing.is_barred(defect, at, entry, part)
        and (every earlier in 0..at {
          expressing.is_barred(defect, earlier, entry, part)
            or not says_all(defect.phrasings[earlier], facts, values, in_remedy)
        })
        and result == defect.phrasings[at].template.spelled(values)
        and every name, value in values {
          if defect.phrasings[at].template.shows(values, name) {
            every piece in value { result.has(piece) }
          }
        }
    }
  }

  var first_met: Size? = none, first_unsaid: Text? = none
  for at, phrasing in defect.phrasings {
    invariant first_met
      == defect.phrasings[..at].find_where(each => expressing.meets_own_when(each, entry, part))
    invariant every earlier in 0..at {
      expressing.is_barred(defect, earlier, entry, part)
        or not says_all(defect.phrasings[earlier], facts, values, in_remedy)
    }

    if first_met is some(met)
        and not phrasing.condition.is_same_as(defect.phrasings[met].condition) {
      continue
    }

    if not phrasing.condition.holds(facts) { continue }
    if first_met is none and not phrasing.condition.tests.is_empty() {
      first_met = at
      first_unsaid = none  // The reason has to be about the phrasings with this `when`.
    }

    filled = phrasing.template.fill(values) else continue
    said = filled.used + phrasing.condition.conveyed_details() + in_remedy
    names = values.keys()
    unsaid = names.first_where(name => not said.has(name)) else {
      prove says_all(phrasing, facts, values, in_remedy)
      return filled.phrase
    }

    if first_unsaid is none { first_unsaid = unsaid }
  }

  name = first_unsaid else fail Inexpressible {
    reason: "no phrasing of {defect.name} applies; it may need another detail",
  }

  fail Inexpressible { reason: "phrasing it as {defect.name} would leave out the detail {name}" }
}
