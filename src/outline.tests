import ./samples

// Shows an outline by its labels. A + joins a passage's findings, and a | separates paragraphs.
fn shape(more_rules: Str, lines: [Text]) -> Text {
  found = samples.rules_with(more_rules)
  sections = arrange(found, samples.expressed(found, lines)).map(section => {
    paragraphs = section.paragraphs.map(paragraph => {
      paragraph.map(passage => passage.findings.map(each => each.label).join("+")).join(" ")
    })

    "{found.topics[section.topic].name}: {paragraphs.join(" | ")}"
  })

  sections.join("; ")
}

test "topics come as they were declared, unless a rule orders them" {
  lines: List<Text> = ["hose bent B", "rudder bent A replace", "mast bent B", "inlet bent C"]
  expect shape("", lines) == "rig: 3; hull: 2; plumbing: 1 | 4"
  expect shape("order topics by severity", lines) == "hull: 2; rig: 3; plumbing: 1 | 4"
  expect shape("order topics by severity, count", lines) == "hull: 2; plumbing: 1 | 4; rig: 3"
  expect shape("order topics first plumbing by severity last hull", lines)
    == "plumbing: 1 | 4; rig: 3; hull: 2"
  expect shape("order topics last hull, rig", lines) == "plumbing: 1 | 4; hull: 2; rig: 3"
}

const rig: List<Text> = ["boom rusty C", "mast rusty B clean", "boom bent B replace", "mast bent C"]

test "findings come as they were noted, unless a rule orders them" {
  expect shape("", rig) == "rig: 1 2 3 | 4"
  expect shape("order findings by severity", rig) == "rig: 2 3 | 1 4"
  expect shape("order findings by part, severity", rig) == "rig: 2 | 4 3 | 1"
  expect shape("order findings by defect", rig) == "rig: 3 | 4 1 2"
  expect shape("order findings by remedy", rig) == "rig: 3 2 | 1 4"
}

test "a paragraph ends when its key changes or it's full" {
  expect shape("paragraphs by severity", rig) == "rig: 1 | 2 3 | 4"
  expect shape("paragraphs up to 3", rig) == "rig: 1 2 | 3 | 4"
  expect shape("paragraphs by severity up to 1", rig) == "rig: 1 | 2 | 3 | 4"
}

test "findings combine if they share what a rule names" {
  lines: List<Text> = [
    "mast bent B replace",
    "boom rusty B replace",
    "mast rusty B clean",
    "rudder bent B replace",
  ]
  expect shape("combine by part", lines) == "rig: 1+3 2; hull: 4"
  expect shape("combine by remedy", lines) == "rig: 1+2 3; hull: 4"
  expect shape("combine by defect", lines) == "rig: 1 2+3; hull: 4"
  expect shape("combine by part, remedy", lines) == "rig: 1 2 3; hull: 4"
  expect shape("combine by area when defect is rusty", lines) == "rig: 1 2+3; hull: 4"
}

test "an earlier rule has the first choice, and a later one takes what's left" {
  lines: List<Text> = [
    "mast bent B clean",
    "boom bent B clean",
    "mast rusty B clean",
    "port-plate rusty B clean",
  ]
  expect shape("combine by part\ncombine by remedy", lines) == "rig: 1+3 2+4"
  expect shape("combine by remedy\ncombine by part", lines) == "rig: 1+2+3+4"
  expect shape("combine by remedy up to 3", lines) == "rig: 1+2 3+4"
  expect shape("combine by remedy up to 2 when part is not boom\ncombine by area", lines)
    == "rig: 1+3 2+4"
}

test "findings that both lack something don't share it" {
  lines: List<Text> = [
    "mast bent C",
    "boom bent C",
    "mast bent C where=top",
    "boom bent C where=top",
  ]
  expect shape("combine by remedy", lines) == "rig: 1 2 3 4"
  expect shape("combine by where", lines) == "rig: 1 2 3+4"
}

test "no rule combines findings that need different judgments" {
  lines: List<Text> = [
    "mast bent A replace",
    "mast bent B replace",
    "mast bent C replace",
    "mast bent B",
  ]
  expect shape("combine by {each("part", "defect", "remedy", "area", "noun")}", lines)
    == "rig: 1 2 3 | 4"
}

// A finding's severity, and its remedy if it has one.
table Judgment | noted: Str  | severity: Str | is_verdict: Bool {
  urgent       | "A replace" | "A"           | false
  due          | "B replace" | "B"           | false
  minor        | "B"         | "B"           | true
  optional     | "C clean"   | "C"           | false
  cosmetic     | "C"         | "C"           | true
}

type Limit = Int where 1 <= it <= 6

test "a verdict after another severity adds a break, and nothing else moves one" (
  judgments: List<Judgment>,
  limit: Limit?,
) {
  if judgments.is_empty() { return }
  rule = if limit is some(size) { "paragraphs up to {size}" } else { "" }

  // With no verdicts, the only breaks are the rule's own.
  planned = shape(rule, judgments.map(_ => "mast bent A replace"))
  var expected = "rig:", so_far = Set<Text>()
  for word in planned.trim_prefix("rig:").words() {
    if word.to_int() is some(label) {
      judgment = judgments[label - 1]
      if judgment.is_verdict and so_far.any(severity => severity != judgment.severity) {
        expected.add(" |")
        so_far = Set()
      }

      so_far.add(judgment.severity)
    } else {
      so_far = Set()
    }

    expected.add(" {word}")
  }

  lines = judgments.map(judgment => "mast bent {judgment.noted}")
  expect shape(rule, lines) == expected
}

const more_remedies = """
  remedy renew "replaced [with \{with}]"
  remedy swap "replaced with \{for}"
  remedy steel "replaced with steel"
  remedy oil "oiled [\{times} times]"
  """

// A remedy as it's noted, and what it says if it shows a detail.
table Cure      | noted: Str          | detailed: Str {
  clean         | "clean"             | ""
  renew         | "renew"             | ""
  fixed_steel   | "steel"             | ""
  steel         | "renew with=steel"  | "replaced with steel"
  swapped_steel | "swap for=steel"    | "replaced with steel"
  bronze        | "renew with=bronze" | "replaced with bronze"
  twice         | "oil times=2"       | "oiled 2 times"
  to_mast       | "secure to=@mast"   | "secured to part mast"
  to_boom       | "secure to=@boom"   | "secured to part boom"
  to_word       | "secure to=boom"    | "secured to boom"
}

test "findings combine just if their remedies show no detail, or say the same" (cures: List<Cure>) {
  if cures.is_empty() { return }
  var passages = Map<Text, List<Text>>()
  for index, cure in cures {
    passages.get_or_insert(cure.detailed, []).push("{index + 1}")
  }

  lines = cures.map(cure => "mast bent B {cure.noted}")
  expect shape("{more_remedies}\ncombine by part", lines)
    == "rig: {passages.values().map(labels => labels.join("+")).join(" ")}"
}

test "a limit counts just the findings that can combine" {
  lines: List<Text> = ["mast bent B clean", "mast rusty B secure to=@boom", "mast cracked B clean"]
  expect shape("combine by part up to 2", lines) == "rig: 1+3 2"
}
