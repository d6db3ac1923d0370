// Arranges the findings into sections, paragraphs and passages.
import ./findings { Finding }
import ./grouping
import ./rules { FindingKey, Paragraphs, Rules }

// Findings that are told together, under one judgment.
pub data Passage { severity: Size, findings: List<Finding> }

pub data Section { topic: Size, paragraphs: List<List<Passage>> }

pub fn arrange(rules: Rules, findings: [Finding]) -> List<Section> {
  var by_topic = grouping.by_key(findings, finding => finding.topic)
  by_topic.sort_by(members => topic_rank(rules, members))
  by_topic.map(members => arrange_section(rules, members))
}

fn arrange_section(rules: Rules, members: [Finding]) -> Section {
  ordered = members.sorted_by(finding => finding_rank(rules, finding))
  passages = ordered.map(finding => Passage { severity: finding.severity, findings: [finding] })
  Section { topic: members[0].topic, paragraphs: break_paragraphs(rules.paragraphs, passages) }
}

// Where the topic with these findings goes. Lower ranks come first.
fn topic_rank(rules: Rules, members: [Finding]) -> (Int, List<Int>) {
  topic = members[0].topic
  name = rules.topics[topic].name
  if rules.topic_order.first.find(name) is some(at) { return (0, [at]) }
  if rules.topic_order.last.find(name) is some(at) { return (2, [at]) }

  ranks: List<Int> = rules.topic_order.keys.map(key => match key {
    :severity => members.map(finding => finding.severity).min() else panic("a section has findings")
    :count => -members.size
  })

  (1, ranks + [topic])
}

fn ranks_by(keys: [FindingKey], finding: Finding) -> List<Int> {
  keys.map(key => match key {
    :severity => finding.severity
    :part => finding.part
    :defect => finding.defect
    :remedy => finding.treatment?.remedy else Int.max_value()
  })
}

fn finding_rank(rules: Rules, finding: Finding) -> List<Int> {
  ranks_by(rules.finding_order, finding) + [finding.line]
}

// A run of passages that's too long is split evenly, so that one isn't left over by itself.
fn break_paragraphs(rule: Paragraphs, passages: [Passage]) -> List<List<Passage>> {
  var paragraphs = List<List<Passage>>()
  for run in passages.chunks_by(passage => ranks_by(rule.keys, passage.findings[0])) {
    paragraphs.append(grouping.split_evenly(run, rule.max_passages))
  }

  paragraphs
}
