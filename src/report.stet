// The whole interpreter, from rules and findings to a report that's ready to lay out.
part proofs/report

import ./clarity { clauses_in, mentions_in }
import ./clauses { Act, Clause, Turns, times }
import ./expressing
import ./findings { Finding, Unhandled }
import ./jottings { Jotting }
import ./mentions { Context }
import ./outline { Passage, count_in_passages }
import ./prose { Written }
import ./rules { Rules }

pub data Section { heading: Text, paragraphs: List<List<Written>> }
pub data Report { title: Text?, sections: List<Section>, unhandled: List<Unhandled> }

spec fn Section.times(self, act: Act, finding: Finding) -> Int {
  @paragraphs.sum(paragraph => times(paragraph.map(written => written.clause), act, finding))
}

pub spec fn covered_in(paragraph: [Written], act: Act) -> [Finding] {
  paragraph.flat_map(written => written.clause.covered(act))
}

pub spec fn Section.covered(self, act: Act) -> [Finding] {
  @paragraphs.flat_map(paragraph => covered_in(paragraph, act))
}

// The findings that the body's clauses state, or those that they judge, with any repeats.
pub spec fn covered(sections: [Section], act: Act) -> [Finding] {
  sections.flat_map(section => section.covered(act))
}

pub spec fn Section.judges_fairly(self, rules: Rules) -> Bool {
  every paragraph in @paragraphs {
    every written in paragraph { written.clause.judges_fairly(rules) }
  }
}

pub spec fn Section.keeps_verdicts_apart(self) -> Bool {
  every paragraph in @paragraphs { clauses.keeps_verdicts_apart(clauses_in(paragraph)) }
}

pub fn compose(rules: Rules, jottings: [Jotting]) -> Report {
  // Each finding is either stated once and judged once, or else listed once as unhandled.
  claim every act: Act, line: Int {
    covered(result.sections, act).count(finding => finding.line == line)
        + result.unhandled.count(each => each.jotting.line == line)
      == jottings.count(jotting => jotting.line == line)
  }

  // Each finding is judged in the words of its own severity.
  claim every section in result.sections { section.judges_fairly(rules) }

  // No `judge` sentence follows a finding of another severity in its paragraph.
  claim every section in result.sections { section.keeps_verdicts_apart() }

  // A short name or a pronoun is only used where it's clear, given the section's own clauses.
  claim every section in result.sections {
    clarity.is_clear_section(rules.inventory, section.paragraphs)
  }

  // A finding that the rules can express is stated in the body.
  claim every at, jotting in jottings {
    if expressing.is_good(rules, jotting, jottings[..at]) {
      covered(result.sections, :stating).count(finding => finding.line == jotting.line) > 0
    }
  }

  // What the body states and judges is what was noted, with no detail left out.
  claim every act: Act {
    every finding in covered(result.sections, act) {
      any jotting in jottings { expressing.comes_from(finding, rules, jotting) }
    }
  }

  // The list of unhandled findings keeps their order and their reasons.
  claim result.unhandled == findings.triage(rules, jottings).unhandled

  triage = findings.triage(rules, jottings)
  sections = write_body(rules, triage.findings)

  // The body holds the same findings in another order.
  prove every act: Act, finding: Finding {
    covered(sections, act).count_of(finding) == triage.findings.count_of(finding)
  } by {
    count_covered(sections, act, finding)
  }

  // So it has as many from each line.
  prove every act: Act, line: Int {
    covered(sections, act).count(finding => finding.line == line)
      == triage.findings.count(finding => finding.line == line)
  } by {
    prove is_permutation(covered(sections, act), triage.findings)
    permutation_filter(covered(sections, act), triage.findings, finding => finding.line == line)
  }

  Report { title: rules.title, sections, unhandled: triage.unhandled }
}

fn write_body(rules: Rules, findings: [Finding]) -> List<Section> {
  claim every act: Act, finding: Finding {
    result.sum(section => section.times(act, finding)) == findings.count_of(finding)
  }

  claim every section in result { section.judges_fairly(rules) }
  claim every section in result { section.keeps_verdicts_apart() }
  claim every section in result {
    clarity.is_clear_section(rules.inventory, section.paragraphs)
  }

  planned = outline.arrange(rules, findings)
  var turns = Turns.new(), sections = List<Section>()
  for at, section in planned {
    // The sections so far have just the findings that were planned for them.
    invariant every act: Act, finding: Finding {
      sections.sum(done => done.times(act, finding))
        == planned[..at].sum(done => done.count_of(finding))
    }

    sections.push(write_section(rules, section, edit turns))
  }

  sections
}

fn write_section(rules: Rules, section: outline.Section, edit turns: Turns) -> Section {
  claim every act: Act, finding: Finding { result.times(act, finding) == section.count_of(finding) }
  claim result.judges_fairly(rules)
  claim if section.keeps_verdicts_apart() { result.keeps_verdicts_apart() }
  claim clarity.is_clear_section(rules.inventory, result.paragraphs)

  var paragraphs = List<List<Written>>(), context = Context.new()
  for at, passages in section.paragraphs {
    invariant every act: Act, finding: Finding {
      paragraphs.sum(paragraph => times(paragraph.map(written => written.clause), act, finding))
        == section.paragraphs[..at].sum(done => count_in_passages(done, finding))
    }

    invariant clarity.is_clear_section(rules.inventory, paragraphs)
    invariant prose.tracks(
      context,
      rules.inventory,
      mentions_in(paragraphs.flat_map(each => each)),
      clauses_in(paragraphs.flat_map(each => each)),
    )

    paragraph = clauses_of(rules, passages, edit turns)
    spec earlier = paragraphs.flat_map(each => each)
    paragraphs.push(
      prose.write_paragraph(rules.inventory, paragraph, edit context, proof_only(earlier))
    )
  }

  Section { heading: rules.topics[section.topic].heading, paragraphs }
}

fn clauses_of(rules: Rules, passages: [Passage], edit turns: Turns) -> List<Clause> {
  claim every act: Act, finding: Finding {
    times(result, act, finding) == count_in_passages(passages, finding)
  }

  claim every clause in result { clause.judges_fairly(rules) }
  claim if outline.keeps_verdicts_apart(passages) { clauses.keeps_verdicts_apart(result) }

  var paragraph = List<Clause>()
  for at, passage in passages {
    invariant every act: Act, finding: Finding {
      times(paragraph, act, finding) == count_in_passages(passages[..at], finding)
    }

    invariant every clause in paragraph {
      every finding in clause.findings {
        any done in 0..at { passages[done].severity == finding.severity }
      }
    }

    // So a verdict only follows findings whose passages were before its own.
    invariant if outline.keeps_verdicts_apart(passages) { clauses.keeps_verdicts_apart(paragraph) }

    told = clauses.of_passage(rules, passage, edit turns)

    // The passage's clauses have none but its own findings.
    prove every position in 0..told.size, finding: Finding {
      told[position].findings.count_of(finding) <= 2 * passage.findings.count_of(finding)
    } by {
      clauses.counts_findings(told, position, finding)
    }

    prove every clause in told {
      every finding in clause.findings { passage.findings.has(finding) }
    }

    paragraph.append(told)
  }

  paragraph
}
