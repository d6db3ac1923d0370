// Turns a passage into clauses: first those that state its findings, and then its judgment.
import ./findings { Finding }
import ./grouping { count_in }
import ./outline { Passage }
import ./parts { Inventory }
import ./punctuation { Joiner }
import ./rules { Rules, remedy_slot }
import ./templates { Phrase, Piece, Saying, saying }

pub type Role = states | judges(severity: Size)

// A clause has no subject if it shares that of the one before, or is a verdict.
pub type Clause {
  pub readonly role: Role,
  pub readonly findings: List<Finding>,
  pub readonly joiner: Joiner,
  pub readonly subject: List<Size>,
  pub readonly predicate: Phrase,
  pub readonly is_plural: Bool,
}
  // A judgment covers findings of its own severity, and no other.
  claim if @role is :judges(severity) {
    every finding in @findings { finding.severity == severity }
  }

  // A remedy that shows a detail is the only remedy in its advice.
  claim if @role is :judges(_) {
    every finding in @findings, other in @findings { finding.can_share_advice(other) }
  }

pub spec fn with_remedies(findings: [Finding]) -> [Finding] {
  findings.filter(finding => finding.treatment is not none)
}

// The findings whose remedies the clause advises. A statement or a verdict has none.
pub fn Clause.advised(self) -> List<Finding> {
  claim result == with_remedies(@covered(:judging))

  @findings.filter(finding => @role is :judges(_) and finding.treatment is not none)
}

// The two things that a report does with each finding.
pub type Act = stating | judging

pub spec fn Clause.covered(self, act: Act) -> [Finding] {
  if (@role is :states) == (act is :stating) { @findings } else { [] }
}

pub spec fn times(clauses: [Clause], act: Act, finding: Finding) -> Int {
  clauses.sum(clause => clause.covered(act).count_of(finding))
}

pub proof fn counts_findings(clauses: [Clause], at: Int, finding: Finding) {
  require 0 <= at < clauses.size
  claim times(clauses, :stating, finding) + times(clauses, :judging, finding)
    >= clauses[at].findings.count_of(finding)
}

// Whether the phrase is one of this severity's own wordings, with its slots filled in.
pub spec fn is_wording_of(rules: Rules, severity: Size, phrase: Phrase) -> Bool {
  severity < rules.severities.size and any values: Map<Text, Phrase> {
    any wording in rules.severities[severity].advice + rules.severities[severity].verdicts {
      phrase == wording.spelled(values)
    }
  }
}

// Whether a judgment has the words of each of its findings' severities.
pub spec fn Clause.judges_fairly(self, rules: Rules) -> Bool {
  every finding in @covered(:judging) { is_wording_of(rules, finding.severity, @predicate) }
}

// Whether the clause judges a finding that has no remedy, as a `judge` sentence does.
pub spec fn Clause.is_verdict_of(self, severity: Size) -> Bool {
  any finding in @covered(:judging) { finding.treatment is none and finding.severity == severity }
}

// Whether no verdict in the paragraph follows a finding of another severity.
pub spec fn keeps_verdicts_apart(paragraph: [Clause]) -> Bool {
  every at in 0..paragraph.size, severity: Size {
    if paragraph[at].is_verdict_of(severity) {
      every earlier in 0..at {
        every finding in paragraph[earlier].findings { finding.severity == severity }
      }
    }
  }
}

// Counts the uses of each severity's advice and verdicts, so that their wordings take turns.
pub type Turns { taken: Map<(Size, Bool), Int> = Map() }

pub fn Turns.new() -> Turns { Turns {} }

fn Turns.judgment(edit self, rules: Rules, severity: Size, remedy: Phrase?) -> Phrase {
  claim is_wording_of(rules, severity, result)

  var values = Map<Text, Phrase>()
  if remedy is some(phrase) { values[remedy_slot] = phrase }

  level = rules.severities[severity]
  wordings = if remedy is none { level.verdicts[..] } else { level.advice[..] }
  edit turn = @taken.get_or_insert((severity, remedy is none), 0)
  filled = wordings[turn % wordings.size].fill(values)
    else panic("its slots were checked when it was read")
  turn += 1
  filled.phrase
}

// These keep a merged sentence short enough to follow.
const max_subjects_in_sentence = 3
const max_words_before_plain_and = 4
const max_words_before_advice = 8

pub fn of_passage(rules: Rules, passage: Passage, edit turns: Turns) -> List<Clause> {
  claim every act: Act, finding: Finding {
    times(result, act, finding) == passage.findings.count_of(finding)
  }

  claim every clause in result { clause.judges_fairly(rules) }

  statements = state(rules.inventory, passage.findings)
  judgments = if passage.ends_in_verdict() {
    [verdict(rules, passage, statements.size, edit turns)]
  } else {
    advise(rules, passage, leaves_room_for_advice(statements), edit turns)
  }

  statements + judgments
}

// Gathers the findings of parts that can be one subject, which they can if exactly the same things
// are to be said of each.
fn by_subject(findings: [Finding], phrase_of: fn(Finding) -> Phrase) -> List<List<Finding>> {
  claim every finding: Finding { count_in(result, finding) == findings.count_of(finding) }

  var numbers = Map<Saying, Int>(), said_of = Map<Size, List<Int>>()
  for finding in findings {
    number = numbers.get_or_insert(saying(phrase_of(finding)), numbers.size)
    said_of.get_or_insert(finding.part, []).push(number)
  }

  var keys = Map<Size, List<Int>>()
  for part, said in said_of { keys[part] = distinct(said).sorted() }
  grouping.by_key(findings, finding => keys[finding.part])
}

fn distinct<T: Key + Copy>(items: [T]) -> List<T> { Set.of(items).keys() }

fn parts_of(findings: [Finding]) -> List<Size> { distinct(findings.map(finding => finding.part)) }

fn is_plural(inventory: Inventory, subject: [Size]) -> Bool {
  subject.size > 1 or inventory.parts[subject[0]].is_plural
}

// A phrase's words, with a stand-in for each part.
fn words_of(phrase: [Piece], is_plural: Bool) -> List<Text> {
  templates.sketch(phrase, is_plural, :to_count).words().map(word => copy word)
}

// "The mast is bent, the boom is cracked, and the vang is missing."
fn state(inventory: Inventory, findings: [Finding]) -> List<Clause> {
  claim every finding: Finding {
    times(result, :stating, finding) == findings.count_of(finding)
      and times(result, :judging, finding) == 0
  }

  claim every clause in result { clause.role is :states }

  subjects = by_subject(findings, finding => finding.observation)
  batches = grouping.split_evenly(subjects, max_subjects_in_sentence)
  var statements = List<Clause>()
  for at, batch in batches {
    invariant every finding: Finding {
      times(statements, :stating, finding) == batches[..at].sum(done => count_in(done, finding))
        and times(statements, :judging, finding) == 0
    }

    statements.append(state_batch(inventory, batch))
  }

  prove every finding: Finding {
    batches.sum(batch => count_in(batch, finding)) == count_in(subjects, finding)
  } by {
    sum_by_pieces(subjects, batches, group => group.count_of(finding))
  }

  statements
}

// A few subjects share a sentence if there's one thing to say of each.
fn state_batch(inventory: Inventory, batch: [List<Finding>]) -> List<Clause> {
  claim every finding: Finding {
    times(result, :stating, finding) == count_in(batch, finding)
      and times(result, :judging, finding) == 0
  }

  claim every clause in result { clause.role is :states }

  var statements = List<Clause>()
  is_one_sentence =
    batch.all(group => distinct(group.map(each => saying(each.observation))).size == 1)
  for at, group in batch {
    joiner: Joiner = if at == 0 or not is_one_sentence {
      :new_sentence
    } else if at == batch.size - 1 {
      :comma_and
    } else {
      :comma
    }

    statements.append(state_of_subject(inventory, group, joiner))
  }

  statements
}

// Returns "bent" for "is bent". Only such phrases share their verb, since in "is badly bent and
// cracked" or "is not secured and rusty" a word would spread from one finding to the next.
fn lone_adjective(phrase: [Piece]) -> Text? {
  ["is", adjective] = words_of(phrase, false) else return none
  if words_of(phrase, true) == ["are", adjective] { adjective } else { none }
}

// "The mast is bent and cracked, has a dent, and leaks."
fn state_of_subject(inventory: Inventory, findings: [Finding], opening: Joiner) -> List<Clause> {
  claim every finding: Finding {
    times(result, :stating, finding) == findings.count_of(finding)
      and times(result, :judging, finding) == 0
  }

  claim every clause in result { clause.role is :states }

  subject = parts_of(findings)
  var groups = grouping.by_key(findings, finding => saying(finding.observation))
  groups.sort_by(group => lone_adjective(group[0].observation) is none)
  phrases = groups.map(group => group[0].observation)
  adjectives = phrases.filter_map(phrase => lone_adjective(phrase))

  var statements = List<Clause>()
  for at, group in groups {
    invariant every finding: Finding {
      times(statements, :stating, finding) == count_in(groups[..at], finding)
        and times(statements, :judging, finding) == 0
    }

    statements.push(Clause {
      role: :states,
      findings: group,
      joiner: if at == 0 { opening } else { predicate_joiner(phrases, adjectives.size, at) },
      subject: if at == 0 { subject } else { [] },
      predicate: if 0 < at < adjectives.size { [:words(adjectives[at])] } else { phrases[at] },
      is_plural: is_plural(inventory, subject),
    })
  }

  statements
}

// The adjectives come first, as a list of their own within the list of phrases.
fn predicate_joiner(phrases: [Phrase], adjective_count: Size, at: Size) -> Joiner {
  if at == adjective_count - 1 { return :plain_and }
  if at < phrases.size - 1 { return :comma }
  if at == 1 and words_of(phrases[0], false).size <= max_words_before_plain_and {
    return :plain_and
  }

  :comma_and
}

// Returns whether advice can follow in the same sentence, as in "is bent and cracked, and must be
// replaced". That takes one subject, one verb and few words.
fn leaves_room_for_advice(statements: [Clause]) -> Bool {
  findings = statements.flat_map(clause => clause.findings)
  has_one_verb =
    statements.size == 1 or findings.all(each => lone_adjective(each.observation) is not none)
  has_one_verb
    and statements[1..].all(clause => clause.subject.is_empty())
    and statements.sum(clause => words_of(clause.predicate, false).size) <= max_words_before_advice
}

fn remedy_of(finding: Finding) -> Phrase {
  finding.treatment?.phrase else panic("all of a passage's findings have a remedy, or none has")
}

// "cleaned, primed and painted"
fn list_phrases(phrases: [Phrase]) -> Phrase {
  var list = List<Piece>()
  for at, phrase in phrases {
    if at > 0 {
      list.push(:words(if at == phrases.size - 1 { " and " } else { ", " }))
    }

    list.extend(phrase)
  }

  list
}

fn advise(rules: Rules, passage: Passage, has_room: Bool, edit turns: Turns) -> List<Clause> {
  claim every finding: Finding {
    times(result, :judging, finding) == passage.findings.count_of(finding)
      and times(result, :stating, finding) == 0
  }

  claim every clause in result { clause.judges_fairly(rules) }

  subjects = by_subject(passage.findings, finding => remedy_of(finding))
  continues_sentence = has_room and subjects.size == 1
  var judgments = List<Clause>()
  for at, group in subjects {
    invariant every finding: Finding {
      times(judgments, :judging, finding) == count_in(subjects[..at], finding)
        and times(judgments, :stating, finding) == 0
    }

    prove every finding in group { passage.findings.count_of(finding) > 0 } by {
      grouping.counts_members(subjects, at, finding)
    }

    subject = parts_of(group)
    by_remedy = grouping.by_key(group, finding => saying(remedy_of(finding)))
    remedies = list_phrases(by_remedy.map(alike => remedy_of(alike[0])))
    judgments.push(Clause {
      role: :judges(passage.severity),
      findings: group,
      joiner: if continues_sentence { :comma_and } else { :new_sentence },
      subject: if continues_sentence { [] } else { subject },
      predicate: turns.judgment(rules, passage.severity, remedies),
      is_plural: is_plural(rules.inventory, subject),
    })
  }

  judgments
}

// A verdict is about what was stated, and not about the parts, so it agrees with the statements.
fn verdict(rules: Rules, passage: Passage, statement_count: Size, edit turns: Turns) -> Clause {
  Clause {
    role: :judges(passage.severity),
    findings: passage.findings,
    joiner: :new_sentence,
    subject: [],
    predicate: turns.judgment(rules, passage.severity, none),
    is_plural: statement_count > 1,
  }
}
