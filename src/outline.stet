// Arranges the findings into sections, paragraphs and passages.
import ./findings { Finding }
import ./rules { FindingKey, Paragraphs, Rules }

// Findings that are told together, under one judgment.
pub data Passage { severity: Size, findings: List<Finding> }

pub data Section { topic: Size, paragraphs: List<List<Passage>> }

pub fn arrange(rules: Rules, findings: [Finding]) -> List<Section> {
  var by_topic = findings.group_by(finding => finding.topic).values()
  by_topic.sort_by(members => topic_rank(rules, members))
  by_topic.map(members => arrange_section(rules, members))
}

fn arrange_section(rules: Rules, members: [Finding]) -> Section {
  ordered = members.sorted_by(finding => finding_rank(rules, finding))
  passages = ordered.map(finding => Passage { severity: finding.severity, findings: [finding] })
  Section { topic: members[0].topic, paragraphs: break_paragraphs(rules.paragraphs, passages) }
}

// Where the topic with these findings goes. Lower ranks come first.
fn topic_rank(rules: Rules, members: [Finding]) -> (Int, List<Int>) {
  topic = members[0].topic
  name = rules.topics[topic].name
  if rules.topic_order.first.find(name) is some(at) { return (0, [at]) }
  if rules.topic_order.last.find(name) is some(at) { return (2, [at]) }

  ranks: List<Int> = rules.topic_order.keys.map(key => match key {
    :severity => members.map(finding => finding.severity).min() else panic("a section has findings")
    :count => -members.size
  })

  (1, ranks + [topic])
}

fn ranks_by(keys: [FindingKey], finding: Finding) -> List<Int> {
  keys.map(key => match key {
    :severity => finding.severity
    :part => finding.part
    :defect => finding.defect
    :remedy => finding.treatment?.remedy else Int.max_value()
  })
}

fn finding_rank(rules: Rules, finding: Finding) -> List<Int> {
  ranks_by(rules.finding_order, finding) + [finding.line]
}

// A run of passages that's too long is split evenly, so that one isn't left over by itself.
fn break_paragraphs(rule: Paragraphs, passages: [Passage]) -> List<List<Passage>> {
  var paragraphs = List<List<Passage>>()
  for run in passages.chunks_by(passage => ranks_by(rule.keys, passage.findings[0])) {
    paragraphs.append(split_evenly(run, rule.max_passages))
  }

  paragraphs
}

// Splits the items into as few lists as the limit allows, whose sizes differ by one at most.
fn split_evenly<T: Copy>(items: [T], limit: Size?) -> List<List<T>> {
  var lists = List<List<T>>(), start = 0
  while start < items.size {
    left = items.size - start
    size = left.ceil_div(left.ceil_div(limit else left))
    lists.push(copy items[start..start + size])
    start += size
  }

  lists
}
