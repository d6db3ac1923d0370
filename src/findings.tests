import ./rule_reader { Source }

const rule_text = """
  severity A advise "must be \{remedy}"
  severity B advise "should be \{remedy}" judge "this is minor"
  severity C judge "this is cosmetic"
  topic urgent "Urgent" when severity is A
  topic rig "Rig" when area is rig
  defect damp
    say "is wet" when moisture >= 25
    say "is damp" when moisture < 25
  defect bent
    say "is buckled" when extent is severe
    say "is bent [at \{where}]" when extent is not severe
  defect chafing say "chafes on \{on}"
  remedy replace "replaced [with \{new}]"
  remedy move "moved to \{place}"
  part mast "mast" in rig
  part boom "boom" in rig
  part keel "keel"
  """

fn triage_text(text: Str) -> Triage {
  found = rule_reader.read_rules([Source { file: "rules", text: rule_text }])
  triage(found, jottings.in_lines(tokens.split_lines(text)))
}

// The finding's wording, or else the reason that it has none.
fn outcome(line: Str) -> Text {
  found = triage_text(line)
  finding = found.findings.first() else return found.unhandled[0].reason
  templates.render(finding.observation, false, part => "part {part}")
}

test "the first phrasing that says everything is chosen" {
  expect outcome("1 mast damp B moisture=25") == "is wet"
  expect outcome("1 mast damp B moisture=24.9") == "is damp"
  expect outcome("1 mast bent B extent=severe") == "is buckled"
  expect outcome(`1 mast bent B replace where="the heel" new=alloy`) == "is bent at the heel"
  expect outcome("1 mast chafing B on=@boom") == "chafes on part 1"
}

test "a finding is set aside rather than lose a detail" {
  expect outcome("1 mast bent B extent=sevre")
    == "phrasing it as bent would leave out the detail extent"
  expect outcome("1 mast bent B extent=severe where=top")
    == "phrasing it as bent would leave out the detail where"
  expect outcome("1 mast bent B new=alloy") == "phrasing it as bent would leave out the detail new"
}

test outcome {
  "1 mast bent"                 => "expected a severity"
  "1 sail bent B"               => `unknown part "sail"`
  "1 mast torn B"               => `unknown defect "torn"`
  "1 mast bent Z"               => `unknown severity "Z"`
  "1 mast bent B burn"          => `unknown remedy "burn"`
  "1 mast chafing B on=@sail"   => `unknown part "sail"`
  "1 mast bent A"               => "severity A needs a remedy"
  "1 mast bent C replace"       => "severity C has no way to advise a remedy"
  "1 mast bent B move"          => "the remedy move needs a detail that's missing"
  "1 mast chafing B"            => "no phrasing of chafing applies; it may need another detail"
  "1 mast damp B moisture=high" => `a rule compares "high" with a number, and it isn't one`
  "1 keel bent B"               => "no topic takes it"
}

test "the first topic that matches takes a finding" {
  found = triage_text("1 mast bent A replace\n2 mast bent B replace")
  expect found.findings.map(finding => finding.topic) == [0, 1]
}

test "a label that's used again is set aside, so that the trace is never in doubt" {
  found = triage_text("1 mast bent B\n\n1 boom bent B")
  expect found.findings.map(finding => finding.line) == [1]
  expect found.unhandled.map(each => (each.jotting.line, each.reason))
    == [(3, "the label 1 was already used on line 1")]
}
