// Turns a passage into clauses: first those that state its findings, and then its judgment.
import ./findings { Finding }
import ./outline { Passage }
import ./rules { Rules, remedy_slot }
import ./templates { Phrase, Template }

pub type Role = states | judges(severity: Size)

// How a clause is attached to the one before it, which ends with `mark`.
pub table Joiner | mark: Str | word: Str {
  new_sentence   | "."       | ""
  comma_and      | ","       | "and "
}

// A clause has no subject if it shares that of the one before, or is a verdict.
pub data Clause {
  role: Role,
  findings: List<Finding>,
  joiner: Joiner,
  subject: List<Size>,
  predicate: Phrase,
  is_plural: Bool,
}

// Counts the uses of each severity's advice and verdicts, so that their wordings take turns.
pub type Turns { taken: Map<(Size, Bool), Int> = Map() }

pub fn Turns.new() -> Turns { Turns {} }

fn Turns.judgment(edit self, rules: Rules, severity: Size, remedy: Phrase?) -> Phrase {
  var values = Map<Text, Phrase>()
  if remedy is some(phrase) { values[remedy_slot] = phrase }

  level = rules.severities[severity]
  wordings = if remedy is none { level.verdicts[..] } else { level.advice[..] }
  edit turn = @taken.get_or_insert((severity, remedy is none), 0)
  filled = wordings[turn % wordings.size].fill(values)
    else panic("its slots were checked when it was read")
  turn += 1
  filled.phrase
}

pub fn of_passage(rules: Rules, passage: Passage, edit turns: Turns) -> List<Clause> {
  finding = passage.findings[0]
  is_plural = rules.inventory.parts[finding.part].is_plural
  statement = Clause {
    role: :states,
    findings: [finding],
    joiner: :new_sentence,
    subject: [finding.part],
    predicate: finding.observation,
    is_plural,
  }

  is_advice = finding.treatment is not none
  judgment = Clause {
    role: :judges(passage.severity),
    findings: [finding],
    joiner: if is_advice { :comma_and } else { :new_sentence },
    subject: [],
    predicate: turns.judgment(rules, passage.severity, finding.treatment?.phrase),
    is_plural: is_advice and is_plural,
  }

  [statement, judgment]
}
