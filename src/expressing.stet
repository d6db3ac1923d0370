// Says what it takes for the rules to express a finding, and what the result has to hold. Only
// claims use this, and it shares no code with src/findings, which it checks.
import ./conditions { Condition, Field }
import ./findings { Finding, Treatment }
import ./jottings { Entry, Jotting }
import ./parts { Inventory, Part }
import ./rules { Defect, Phrasing, Rules }
import ./templates { Phrase }
import ./tokens { Value }

// The finding's value for a field, if it has one.
pub spec fn fact(entry: Entry, part: Part, field: Field) -> Text? {
  match field {
    :part => entry.part
    :noun => part.name.strict.noun
    :area => part.area
    :defect => entry.defect
    :severity => entry.severity
    :remedy => entry.remedy
    :detail(name) => entry.details.get(name)?.text
  }
}

pub spec fn meets(entry: Entry, part: Part, condition: Condition) -> Bool {
  every test in condition.tests { test.accepts(fact(entry, part, test.field)) }
}

// Whether the finding has a number for each field that the condition compares with one.
pub spec fn has_numbers_for(entry: Entry, part: Part, condition: Condition) -> Bool {
  every test in condition.tests { not test.is_puzzled_by(fact(entry, part, test.field)) }
}

pub spec fn severity_can_judge(rules: Rules, entry: Entry) -> Bool {
  at = rules.severities.find_where(each => each.name == entry.severity) else return false
  if entry.remedy is none {
    rules.severities[at].verdicts.size > 0
  } else {
    rules.severities[at].advice.size > 0
  }
}

pub spec fn names_known_parts(inventory: Inventory, entry: Entry) -> Bool {
  every _, detail in entry.details {
    not detail.names_part or inventory.find(detail.text) is not none
  }
}

pub spec fn remedy_can_be_worded(rules: Rules, entry: Entry) -> Bool {
  name = entry.remedy else return true
  at = rules.remedies.find_where(each => each.name == name) else return false
  rules.remedies[at].template.can_take(entry.details)
}

pub spec fn remedy_shows(rules: Rules, entry: Entry, detail: Text) -> Bool {
  name = entry.remedy else return false
  at = rules.remedies.find_where(each => each.name == name) else return false
  rules.remedies[at].template.shows(entry.details, detail)
}

// Whether the phrasing applies to the finding, and leaves none of its details out.
pub spec fn suits(phrasing: Phrasing, rules: Rules, entry: Entry, part: Part) -> Bool {
  meets(entry, part, phrasing.condition)
    and phrasing.template.can_take(entry.details)
    and every name, _ in entry.details {
      phrasing.template.shows(entry.details, name)
        or phrasing.condition.conveys(name)
        or remedy_shows(rules, entry, name)
    }
}

pub spec fn meets_own_when(phrasing: Phrasing, entry: Entry, part: Part) -> Bool {
  phrasing.condition.tests.size > 0 and meets(entry, part, phrasing.condition)
}

// Where the tests were written makes no difference.
pub spec fn have_same_tests(one: Condition, other: Condition) -> Bool {
  one.tests.size == other.tests.size and every at in 0..one.tests.size {
    one.tests[at].field == other.tests[at].field and one.tests[at].check == other.tests[at].check
  }
}

// Once the finding meets a `when`, each later phrasing is barred unless it has the same one.
pub spec fn is_barred(defect: Defect, at: Int, entry: Entry, part: Part) -> Bool {
  first = defect.phrasings.find_where(each => meets_own_when(each, entry, part)) else return false
  first < at < defect.phrasings.size
    and not have_same_tests(defect.phrasings[at].condition, defect.phrasings[first].condition)
}

pub spec fn may_use(defect: Defect, at: Int, rules: Rules, entry: Entry, part: Part) -> Bool {
  0 <= at < defect.phrasings.size
    and suits(defect.phrasings[at], rules, entry, part)
    and not is_barred(defect, at, entry, part)
}

pub spec fn can_be_worded(rules: Rules, entry: Entry, part: Part, defect: Defect) -> Bool {
  opaque
  names_known_parts(rules.inventory, entry)
    and remedy_can_be_worded(rules, entry)
    and (any at in 0..defect.phrasings.size { may_use(defect, at, rules, entry, part) })
    and every phrasing in defect.phrasings { has_numbers_for(entry, part, phrasing.condition) }
}

pub spec fn can_express(rules: Rules, entry: Entry) -> Bool {
  part_at = rules.inventory.find(entry.part) else return false
  defect_at = rules.defects.find_where(each => each.name == entry.defect) else return false
  part = rules.inventory.parts[part_at]
  severity_can_judge(rules, entry)
    and can_be_worded(rules, entry, part, rules.defects[defect_at])
    and (any topic in rules.topics { meets(entry, part, topic.condition) })
    and (every topic in rules.topics { has_numbers_for(entry, part, topic.condition) })
    and every rule in rules.combining { has_numbers_for(entry, part, rule.condition) }
}

// What the line holds, if it's well formed.
pub spec fn entry_in(jotting: Jotting) -> Entry? {
  if jotting.parse() returns entry { entry } else { none }
}

pub spec fn has_label(jotting: Jotting, label: Text) -> Bool {
  entry_in(jotting) is some(entry) and entry.label == label
}

// Whether the line is well formed, has a new label, and is one that the rules can express.
pub spec fn is_good(rules: Rules, jotting: Jotting, earlier: [Jotting]) -> Bool {
  entry_in(jotting) is some(entry)
    and can_express(rules, entry)
    and every other in earlier { not has_label(other, entry.label) }
}

// Whether the phrase has the detail's own words, or mentions the part that it names.
pub spec fn has_detail(phrase: Phrase, inventory: Inventory, detail: Value) -> Bool {
  if detail.names_part {
    inventory.find(detail.text) is some(part) and phrase.has(:part(part))
  } else {
    phrase.has(:detail(detail.text))
  }
}

pub spec fn is_right_remedy(treatment: Treatment?, rules: Rules, entry: Entry) -> Bool {
  given = treatment else return entry.remedy is none
  remedy = rules.remedies.get(given.remedy) else return false
  entry.remedy == remedy.name
    and any values: Map<Text, Phrase> { given.phrase == remedy.template.spelled(values) }
}

// Whether these are the words of the first phrasing that may be used, and of the finding's remedy.
pub spec fn has_right_words(
  observation: Phrase,
  treatment: Treatment?,
  rules: Rules,
  entry: Entry,
  part: Part,
  defect: Defect,
) -> Bool {
  opaque
  any at in 0..defect.phrasings.size {
    may_use(defect, at, rules, entry, part)
      and (every earlier in 0..at { not may_use(defect, earlier, rules, entry, part) })
      and has_words_of(defect.phrasings[at], observation, treatment, rules, entry)
  }
}

// Each detail has to be in the phrasing's words or the remedy's, or else be what chose the
// phrasing, and each that has a slot for it has to hold it as a detail.
pub spec fn has_words_of(
  phrasing: Phrasing,
  observation: Phrase,
  treatment: Treatment?,
  rules: Rules,
  entry: Entry,
) -> Bool {
  is_right_remedy(treatment, rules, entry)
    and (any values: Map<Text, Phrase> { observation == phrasing.template.spelled(values) })
    and (every name, detail in entry.details {
      has_detail(observation, rules.inventory, detail)
        or (treatment is some(given) and has_detail(given.phrase, rules.inventory, detail))
        or phrasing.condition.conveys(name)
    })
    and every name, detail in entry.details {
      (if phrasing.template.shows(entry.details, name) {
        has_detail(observation, rules.inventory, detail)
      })
        and if remedy_shows(rules, entry, name) {
          treatment is some(given) and has_detail(given.phrase, rules.inventory, detail)
        }
    }
}

// Whether the finding is what the surveyor wrote.
pub spec fn is_true_to(finding: Finding, rules: Rules, entry: Entry) -> Bool {
  part = rules.inventory.parts.get(finding.part) else return false
  defect = rules.defects.get(finding.defect) else return false
  severity = rules.severities.get(finding.severity) else return false
  finding.label == entry.label
    and part.id == entry.part
    and defect.name == entry.defect
    and severity.name == entry.severity
    and has_right_words(finding.observation, finding.treatment, rules, entry, part, defect)
}

pub spec fn comes_from(finding: Finding, rules: Rules, jotting: Jotting) -> Bool {
  opaque
  finding.line == jotting.line
    and entry_in(jotting) is some(entry)
    and is_true_to(finding, rules, entry)
}
