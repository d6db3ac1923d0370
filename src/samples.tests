// The way from rules to a report that the modules' tests share. It has a small boat and a
// vocabulary, for tests to add their own rules to.
import ./findings { Finding }
import ./jottings
import ./layout
import ./prose { Written }
import ./recommendations { Recommendations }
import ./report { Report }
import ./rule_reader { Source }
import ./rules { Rules }

const sample_rules = """
  severity A advise "must be \{remedy} at once"
  severity B advise "should be \{remedy} soon" judge "\{this|these} can wait"
  severity C advise "could be \{remedy}" judge "\{this is|these are} cosmetic"
  topic rig "Rig" when area is rig
  topic hull "Hull" when area is hull
  topic plumbing "Plumbing" when area is plumbing
  defect bent say "\{is|are} [\{degree}] bent [at \{where}]"
  defect cracked say "\{is|are} cracked"
  defect rusty say "\{is|are} rusty"
  defect leaking say "leak\{s|}"
  defect chafing say "chafe\{s|} on \{on}"
  remedy replace "replaced"
  remedy clean "cleaned"
  remedy secure "secured [to \{to}]"
  part mast "main mast" in rig short "mast"
  part boom "boom" in rig
  part port-plate "port chainplate" in rig short "chainplate"
  part stbd-plate "starboard chainplate" in rig short "chainplate"
  part bolts "keel bolts" in hull plural short "bolts"
  part rudder "spade rudder" in hull short "rudder"
  part inlet "bronze inlet seacock" in plumbing short "seacock", "inlet seacock"
  part drain "drain seacock" in plumbing located "under the sink" short "seacock"
  part hose "inlet hose" in plumbing short "hose"
  """

pub fn rules_with(more: Str) -> Rules {
  rule_reader.read_rules([
    Source { file: "sample", text: sample_rules },
    Source { file: "more", text: more },
  ])
}

// Reads these rules without the sample's.
pub fn rules_alone(text: Str) -> Rules { rule_reader.read_rules([Source { file: "rules", text }]) }

// Takes findings without their labels, and labels them 1, 2, 3 and so on.
fn jot(lines: [Text]) -> List<jottings.Jotting> {
  var labeled = List<Text>()
  for index, line in lines { labeled.push("{index + 1} {line}") }
  jottings.in_lines(labeled)
}

// The findings, all of which the rules have to express.
pub fn expressed(rules: Rules, lines: [Text]) -> List<Finding> {
  triage = findings.triage(rules, jot(lines))
  expect triage.unhandled == []
  triage.findings
}

// A report, with the rules that it was composed under.
pub data Survey { rules: Rules, report: Report }

pub fn Survey.new(rules: Rules, lines: [Text]) -> Survey {
  Survey { rules, report: report.compose(rules, jot(lines)) }
}

// A survey of the sample boat.
pub fn survey(more_rules: Str, lines: [Text]) -> Survey { Survey(rules_with(more_rules), lines) }

pub fn Survey.paragraphs(self) -> List<List<Written>> {
  @report.sections.flat_map(section => section.paragraphs)
}

pub fn Survey.list(self) -> Recommendations { recommendations.recommend(@rules, @report) }

pub fn Survey.printed(self, width: Size, list: Recommendations? = none) -> Text {
  layout.report_text(@rules, @report, list, width)
}

pub fn Survey.traced(self, list: Recommendations? = none) -> Text {
  layout.trace_text(@rules, @report, list)
}

pub fn paragraph_text(paragraph: [Written]) -> Text {
  paragraph.map(written => written.text).join(" ")
}
