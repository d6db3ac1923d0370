// Arranges the findings into sections, paragraphs and passages.
import ./findings { Finding, Treatment }
import ./grouping { count_in }
import ./rules { FindingKey, Paragraphs, Rules }

// Findings that are told together, under one judgment. All have a remedy, or none has.
pub type Passage { pub readonly severity: Size, pub readonly findings: List<Finding> }
  claim every finding in @findings { finding.severity == @severity }
  claim every finding in @findings {
    (finding.treatment is none) == (@findings[0].treatment is none)
  }
  claim every finding in @findings, other in @findings { finding.can_share_advice(other) }

pub fn Passage.ends_in_verdict(self) -> Bool { @findings[0].treatment is none }

pub data Section { topic: Size, paragraphs: List<List<Passage>> }

pub spec fn count_in_passages(passages: [Passage], finding: Finding) -> Int {
  passages.sum(passage => passage.findings.count_of(finding))
}

pub spec fn Section.count_of(self, finding: Finding) -> Int {
  @paragraphs.sum(passages => count_in_passages(passages, finding))
}

// Whether each passage that ends in a verdict follows only passages of its own severity.
pub spec fn keeps_verdicts_apart(paragraph: [Passage]) -> Bool {
  every at, passage in paragraph {
    if any finding in passage.findings { finding.treatment is none } {
      every earlier in 0..at { paragraph[earlier].severity == passage.severity }
    }
  }
}

pub spec fn Section.keeps_verdicts_apart(self) -> Bool {
  every paragraph in @paragraphs { keeps_verdicts_apart(paragraph) }
}

pub fn arrange(rules: Rules, findings: [Finding]) -> List<Section> {
  claim every section in result { section.keeps_verdicts_apart() }
  claim every finding: Finding {
    result.sum(section => section.count_of(finding)) == findings.count_of(finding)
  }

  var by_topic = grouping.by_key(findings, finding => finding.topic)
  by_topic.sort_by(members => topic_rank(rules, members))

  var sections = List<Section>()
  for at, members in by_topic {
    invariant every finding: Finding {
      sections.sum(section => section.count_of(finding)) == count_in(by_topic[..at], finding)
    }

    sections.push(arrange_section(rules, members))
  }

  sections
}

fn arrange_section(rules: Rules, members: [Finding]) -> Section {
  claim every finding: Finding { result.count_of(finding) == members.count_of(finding) }
  claim result.keeps_verdicts_apart()

  var passages = List<Passage>()

  // In a list of remedies, one's detail would seem to be about the others too.
  by_judgment = grouping.by_key(members, finding => {
    (finding.severity, finding.treatment is none, finding.treatment?.detailed)
  })

  for at, alike in by_judgment {
    invariant every finding: Finding {
      count_in_passages(passages, finding) == count_in(by_judgment[..at], finding)
    }

    passages.append(passages_of(rules, alike))
  }

  passages.sort_by(passage => finding_rank(rules, passage.findings[0]))
  paragraphs = break_before_verdicts(break_paragraphs(rules.paragraphs, passages))
  prove every finding: Finding {
    paragraphs.sum(paragraph => count_in_passages(paragraph, finding))
      == count_in_passages(passages, finding)
  } by {
    sum_by_pieces(passages, paragraphs, passage => passage.findings.count_of(finding))
  }

  Section { topic: members[0].topic, paragraphs }
}

// It's only given findings that could share a judgment, so no rule can mix severities, or list a
// remedy that shows a detail with another.
fn passages_of(rules: Rules, alike: [Finding]) -> List<Passage> {
  proved require every finding in alike { finding.severity == alike[0].severity }
  proved require every finding in alike {
    (finding.treatment is none) == (alike[0].treatment is none)
  }

  proved require every finding in alike, other in alike { finding.can_share_advice(other) }
  claim every finding: Finding {
    count_in_passages(result, finding) == alike.count_of(finding)
  }

  groups = combine(rules, alike)
  var passages = List<Passage>()
  for at, group in groups {
    invariant every finding: Finding {
      count_in_passages(passages, finding) == count_in(groups[..at], finding)
    }

    prove every finding in group { alike.count_of(finding) > 0 } by {
      grouping.counts_members(groups, at, finding)
    }

    passages.push(Passage { severity: alike[0].severity, findings: group })
  }

  passages
}

// The passage that these findings would make if a rule combined them all, and all had this remedy.
// Their order still goes by the remedies that were noted.
pub fn combine_all(rules: Rules, alike: [Finding], treatment: Treatment?) -> Passage {
  proved require every finding in alike { finding.severity == alike[0].severity }
  claim every finding: Finding {
    result.findings.count_of(finding) == treated(alike, treatment).count_of(finding)
  }

  ordered = alike.sorted_by(finding => finding_rank(rules, finding))
  Passage {
    severity: alike[0].severity,
    findings: ordered.map(finding => Finding { ..finding, treatment }),
  }
}

// The same findings, with this remedy in place of their own.
pub spec fn treated(findings: [Finding], treatment: Treatment?) -> [Finding] {
  findings.map(finding => Finding { ..finding, treatment })
}

// Tries each way of combining in turn, on the findings that the earlier ones left by themselves.
fn combine(rules: Rules, findings: [Finding]) -> List<List<Finding>> {
  claim every finding: Finding { count_in(result, finding) == findings.count_of(finding) }

  var groups = List<List<Finding>>(), alone = copy findings
  for number, rule in rules.combining {
    invariant every finding: Finding {
      count_in(groups, finding) + alone.count_of(finding) == findings.count_of(finding)
    }

    alone.sort_by(finding => finding_rank(rules, finding))
    proposed = propose_groups(alone, number, rule.max_findings)

    alone = []
    for at, group in proposed {
      invariant every finding: Finding {
        count_in(groups, finding) + alone.count_of(finding) + count_in(proposed, finding)
          == findings.count_of(finding) + count_in(proposed[..at], finding)
      }

      if group.size > 1 { groups.push(group) } else { alone.extend(group) }
    }
  }

  groups + grouping.split_evenly(alone, 1)
}

fn propose_groups(findings: [Finding], rule: Size, limit: Size?) -> List<List<Finding>> {
  claim every finding: Finding { count_in(result, finding) == findings.count_of(finding) }

  by_values = grouping.by_key(findings, finding => finding.shared_values[rule])
  var groups = List<List<Finding>>()
  for at, sharing in by_values {
    invariant every finding: Finding {
      count_in(groups, finding) == count_in(by_values[..at], finding)
    }

    applies = sharing[0].shared_values[rule] is not none
    groups.append(grouping.split_evenly(sharing, if applies { limit } else { 1 }))
  }

  groups
}

// Where the topic with these findings goes. Lower ranks come first.
fn topic_rank(rules: Rules, members: [Finding]) -> (Int, List<Int>) {
  topic = members[0].topic
  name = rules.topics[topic].name
  if rules.topic_order.first.find(name) is some(at) { return (0, [at]) }
  if rules.topic_order.last.find(name) is some(at) { return (2, [at]) }

  ranks: List<Int> = rules.topic_order.keys.map(key => match key {
    :severity => members.map(finding => finding.severity).min() else panic("a section has findings")
    :count => -members.size
  })

  (1, ranks + [topic])
}

fn ranks_by(keys: [FindingKey], finding: Finding) -> List<Int> {
  keys.map(key => match key {
    :severity => finding.severity
    :part => finding.part
    :defect => finding.defect
    :remedy => finding.treatment?.remedy else Int.max_value()
  })
}

fn finding_rank(rules: Rules, finding: Finding) -> List<Int> {
  ranks_by(rules.finding_order, finding) + [finding.line]
}

// A run of passages that's too long is split evenly, so that one isn't left over by itself.
fn break_paragraphs(rule: Paragraphs, passages: [Passage]) -> List<List<Passage>> {
  claim identical(result.flat_map(paragraph => paragraph), passages)

  var paragraphs = List<List<Passage>>()
  runs = passages.chunks_by(passage => ranks_by(rule.keys, passage.findings[0]))
  for at, run in runs {
    invariant identical(
      paragraphs.flat_map(paragraph => paragraph),
      runs[..at].flat_map(each => each),
    )

    paragraphs.append(grouping.split_evenly(run, rule.max_passages))
  }

  paragraphs
}

// A verdict has no subject, so it could seem to cover whatever is before it in its paragraph.
fn break_before_verdicts(planned: [List<Passage>]) -> List<List<Passage>> {
  claim identical(result.flat_map(paragraph => paragraph), planned.flat_map(each => each))
  claim every paragraph in result { keeps_verdicts_apart(paragraph) }

  var paragraphs = List<List<Passage>>()
  for passages in planned { paragraphs.append(split_at_verdicts(passages)) }

  paragraphs
}

fn split_at_verdicts(passages: [Passage]) -> List<List<Passage>> {
  claim identical(result.flat_map(paragraph => paragraph), passages)
  claim every paragraph in result { keeps_verdicts_apart(paragraph) }

  var paragraphs = List<List<Passage>>(), start = 0, is_mixed = false
  for at, passage in passages {
    invariant keeps_verdicts_apart(passages[start..at])
    invariant is_mixed
      or every done in start..at { passages[done].severity == passages[start].severity }

    if passage.severity != passages[start].severity { is_mixed = true }
    if is_mixed and passage.ends_in_verdict() {
      paragraphs.push(copy passages[start..at])
      start = at
      is_mixed = false
    }
  }

  paragraphs.push(copy passages[start..])
  paragraphs
}
