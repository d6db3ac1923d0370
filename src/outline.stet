// Arranges the findings into sections, paragraphs and passages.
import ./findings { Finding }

// Findings that are told together, under one judgment.
pub data Passage { severity: Size, findings: List<Finding> }

pub data Section { topic: Size, paragraphs: List<List<Passage>> }

pub fn arrange(findings: [Finding]) -> List<Section> {
  var sections = findings.group_by(finding => finding.topic).map((topic, members) => {
    passages = members.map(finding => Passage { severity: finding.severity, findings: [finding] })
    Section { topic, paragraphs: [passages] }
  })

  sections.sort_by(section => section.topic)
  sections
}
