import ./findings
import ./samples

// Shows an outline by its labels. A + joins a passage's findings, and a | separates paragraphs.
fn shape(more_rules: Str, lines: [Str]) -> Text {
  found = samples.rules_with(more_rules)
  triage = findings.triage(found, samples.jot(lines))
  expect triage.unhandled == []
  sections = arrange(found, triage.findings).map(section => {
    paragraphs = section.paragraphs.map(paragraph => {
      paragraph.map(passage => passage.findings.map(each => each.label).join("+")).join(" ")
    })

    "{found.topics[section.topic].name}: {paragraphs.join(" | ")}"
  })

  sections.join("; ")
}

test "topics come as they were declared, unless a rule orders them" {
  lines = ["hose bent B", "rudder bent A replace", "mast bent B", "inlet bent C"]
  expect shape("", lines) == "rig: 3; hull: 2; plumbing: 1 4"
  expect shape("order topics by severity", lines) == "hull: 2; rig: 3; plumbing: 1 4"
  expect shape("order topics by severity, count", lines) == "hull: 2; plumbing: 1 4; rig: 3"
  expect shape("order topics first plumbing by severity last hull", lines)
    == "plumbing: 1 4; rig: 3; hull: 2"
  expect shape("order topics last hull, rig", lines) == "plumbing: 1 4; hull: 2; rig: 3"
}

const rig: List<Str> = ["boom rusty C", "mast rusty B clean", "boom bent B replace", "mast bent C"]

test "findings come as they were noted, unless a rule orders them" {
  expect shape("", rig) == "rig: 1 2 3 4"
  expect shape("order findings by severity", rig) == "rig: 2 3 1 4"
  expect shape("order findings by part, severity", rig) == "rig: 2 4 3 1"
  expect shape("order findings by defect", rig) == "rig: 3 4 1 2"
  expect shape("order findings by remedy", rig) == "rig: 3 2 1 4"
}

test "a paragraph ends when its key changes or it's full" {
  expect shape("paragraphs by severity", rig) == "rig: 1 | 2 3 | 4"
  expect shape("paragraphs up to 3", rig) == "rig: 1 2 | 3 4"
  expect shape("paragraphs by severity up to 1", rig) == "rig: 1 | 2 | 3 | 4"
}
