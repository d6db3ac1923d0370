// Arranges the findings into sections, paragraphs and passages.
import ./findings { Finding }
import ./grouping
import ./rules { FindingKey, Paragraphs, Rules }

// Findings that are told together, under one judgment. All have a remedy, or none has.
pub data Passage { severity: Size, findings: List<Finding> }

pub data Section { topic: Size, paragraphs: List<List<Passage>> }

pub fn arrange(rules: Rules, findings: [Finding]) -> List<Section> {
  var by_topic = grouping.by_key(findings, finding => finding.topic)
  by_topic.sort_by(members => topic_rank(rules, members))
  by_topic.map(members => arrange_section(rules, members))
}

fn arrange_section(rules: Rules, members: [Finding]) -> Section {
  var passages = List<Passage>()
  for alike in grouping.by_key(members, finding => (finding.severity, finding.treatment is none)) {
    for group in combine(rules, alike) {
      passages.push(Passage { severity: alike[0].severity, findings: group })
    }
  }

  passages.sort_by(passage => finding_rank(rules, passage.findings[0]))
  Section { topic: members[0].topic, paragraphs: break_paragraphs(rules.paragraphs, passages) }
}

// Tries each way of combining in turn, on the findings that the earlier ones left by themselves.
// It's only given findings that could share a judgment, so no rule can mix severities.
fn combine(rules: Rules, alike: [Finding]) -> List<List<Finding>> {
  var groups = List<List<Finding>>(), alone = copy alike
  for at, rule in rules.combining {
    alone.sort_by(finding => finding_rank(rules, finding))
    proposed = propose_groups(alone, at, rule.max_findings)
    groups.append(proposed.filter(group => group.size > 1))
    alone = proposed.filter(group => group.size <= 1).flat_map(group => group)
  }

  groups + alone.map(finding => [finding])
}

fn propose_groups(findings: [Finding], rule: Size, limit: Size?) -> List<List<Finding>> {
  grouping.by_key(findings, finding => finding.shared_values[rule]).flat_map(group => {
    grouping.split_evenly(group, if group[0].shared_values[rule] is none { 1 } else { limit })
  })
}

// Where the topic with these findings goes. Lower ranks come first.
fn topic_rank(rules: Rules, members: [Finding]) -> (Int, List<Int>) {
  topic = members[0].topic
  name = rules.topics[topic].name
  if rules.topic_order.first.find(name) is some(at) { return (0, [at]) }
  if rules.topic_order.last.find(name) is some(at) { return (2, [at]) }

  ranks: List<Int> = rules.topic_order.keys.map(key => match key {
    :severity => members.map(finding => finding.severity).min() else panic("a section has findings")
    :count => -members.size
  })

  (1, ranks + [topic])
}

fn ranks_by(keys: [FindingKey], finding: Finding) -> List<Int> {
  keys.map(key => match key {
    :severity => finding.severity
    :part => finding.part
    :defect => finding.defect
    :remedy => finding.treatment?.remedy else Int.max_value()
  })
}

fn finding_rank(rules: Rules, finding: Finding) -> List<Int> {
  ranks_by(rules.finding_order, finding) + [finding.line]
}

// A run of passages that's too long is split evenly, so that one isn't left over by itself.
fn break_paragraphs(rule: Paragraphs, passages: [Passage]) -> List<List<Passage>> {
  var paragraphs = List<List<Passage>>()
  for run in passages.chunks_by(passage => ranks_by(rule.keys, passage.findings[0])) {
    paragraphs.append(grouping.split_evenly(run, rule.max_passages))
  }

  paragraphs
}
