import ./punctuation
import ./samples

const rule_text = """
  severity A advise "must be \{remedy}"
  severity B advise "should be \{remedy}" judge "this is minor"
  severity C judge "this is cosmetic"
  topic urgent "Urgent" when severity is A
  topic rig "Rig" when area is rig
  defect damp
    say "is wet" when moisture >= 25
    say "is damp" when moisture < 25
  defect bent
    say "is buckled" when extent is severe
    say "is bent [at \{where}]" when extent is not severe
  defect chafing say "chafes on \{on}"
  remedy replace "replaced [with \{new}]"
  remedy move "moved to \{place}"
  part mast "mast" in rig
  part boom "boom" in rig
  part keel "keel"
  """

fn triage_text(text: Str, own_rules: Str = rule_text) -> Triage {
  triage(samples.rules_alone(own_rules), jottings.in_lines(tokens.split_lines(text)))
}

// The finding's wording, or else the reason that it has none.
fn outcome(line: Str, own_rules: Str = rule_text) -> Text {
  found = triage_text(line, own_rules)
  finding = found.findings.first() else return found.unhandled[0].reason
  punctuation.render(finding.observation, false, part => "part {part}")
}

test "the first phrasing that says everything is chosen" {
  expect outcome("1 mast damp B moisture=25") == "is wet"
  expect outcome("1 mast damp B moisture=24.9") == "is damp"
  expect outcome("1 mast bent B extent=severe") == "is buckled"
  expect outcome(`1 mast bent B replace where="the heel" new=alloy`) == "is bent at the heel"
  expect outcome("1 mast chafing B on=@boom") == "chafes on part 1"
}

test "a finding is set aside rather than lose a detail" {
  expect outcome("1 mast bent B extent=sevre")
    == "phrasing it as bent would leave out the detail extent"
  expect outcome("1 mast bent B extent=severe where=top")
    == "phrasing it as bent would leave out the detail where"
  expect outcome("1 mast bent B new=alloy") == "phrasing it as bent would leave out the detail new"
}

test outcome {
  "1 mast bent"                 => "expected a severity"
  "1 sail bent B"               => `unknown part "sail"`
  "1 mast torn B"               => `unknown defect "torn"`
  "1 mast bent Z"               => `unknown severity "Z"`
  "1 mast bent B burn"          => `unknown remedy "burn"`
  "1 mast chafing B on=@sail"   => `unknown part "sail"`
  "1 mast bent A"               => "severity A needs a remedy"
  "1 mast bent C replace"       => "severity C has no way to advise a remedy"
  "1 mast bent B move"          => "the remedy move needs a detail that's missing"
  "1 mast chafing B"            => "no phrasing of chafing applies; it may need another detail"
  "1 mast damp B moisture=high" => `a rule compares "high" with a number, and it isn't one`
  "1 keel bent B"               => "no topic takes it"
}

test "the first topic that matches takes a finding" {
  found = triage_text("1 mast bent A replace\n2 mast bent B replace")
  expect found.findings.map(finding => finding.topic) == [0, 1]
}

test "a label that's used again is set aside, so that the trace is never in doubt" {
  found = triage_text("1 mast bent B\n\n1 boom bent B")
  expect found.findings.map(finding => finding.line) == [1]
  expect found.unhandled.map(each => (each.jotting.line, each.reason))
    == [(3, "the label 1 was already used on line 1")]
}

// The last two are one `when`, written in two ways.
table When  | text: Str                             | least: Int? | group: Int {
  always    | ""                                    | none        | 0
  damp      | "when reading >= 15"                  | 15          | 1
  over      | "when reading > 29"                   | 30          | 2
  of_mast   | "when reading >= 30 and part is mast" | 30          | 3
  wet       | "when reading >= 30"                  | 30          | 4
  wet_again | "when reading\n >= 30.0"              | 30          | 4
}

table Slot | text: Str {
  lacking  | ""
  optional | `[{at}]`
  needed   | `{at}`
}

data Say { when: When, slot: Slot, shows_reading: Bool }

// What should become of a finding, by a plain model. A phrasing's words are its position.
fn expected_outcome(says: [Say], reading: Int, has_place: Bool) -> Text {
  met = says.first_where(say => say.when.least is some(least) and reading >= least)
  var left_out = List<Text>(), is_decided = false
  for at, say in says {
    if not is_decided and met == say {
      is_decided = true
      left_out.clear()
    }

    if say.when.group != (if is_decided { met?.when.group else 0 } else { 0 }) { continue }
    if say.slot is :needed and not has_place { continue }
    if say.when is :always and not say.shows_reading {
      left_out.push("reading")
    } else if say.slot is :lacking and has_place {
      left_out.push("at")
    } else {
      place = if has_place { " top" } else { "" }
      return if say.shows_reading { "{at}{place} {reading}" } else { "{at}{place}" }
    }
  }

  name = left_out.first() else return "no phrasing of damp applies; it may need another detail"
  "phrasing it as damp would leave out the detail {name}"
}

test "the first `when` that a finding meets decides its words" (first: Say, rest: List<Say>) {
  set_time_limit(120s)
  says = [first] + rest
  var text = "severity B judge \"x\"\ntopic all \"All\"\npart mast \"mast\"\ndefect damp\n"
  for at, say in says {
    shown = if say.shows_reading { `{reading}` } else { "" }
    text.add(" say \"{at} {say.slot.text} {shown}\" {say.when.text}\n")
  }

  for reading in [14, 15, 30] {
    for has_place in [false, true] {
      line = "1 mast damp B reading={reading} {if has_place { "at=top" } else { "" }}"
      expect (line, outcome(line, text)) == (line, expected_outcome(says, reading, has_place))
    }
  }
}

const split_rules = """
  severity B judge "x"
  topic all "All"
  part keel "keel"
  defect cracked
    say "is cracked"
    say "is split at \{at}" when length > 100 and part is keel
    say "is split" when part is keel and length > 100
    say "has a hairline crack \{length} long"
  """

test "a `when` counts even if its phrasing needs a detail that's missing" {
  expect outcome("1 keel cracked B length=9", split_rules) == "has a hairline crack 9 long"
  expect outcome("1 keel cracked B length=120", split_rules)
    == "no phrasing of cracked applies; it may need another detail"
  expect outcome("1 keel cracked B length=2m", split_rules)
    == `a rule compares "2m" with a number, and it isn't one`
}

// The ways to write a value, in a finding or in a condition.
table Spelling   | text: Str | meaning: Str {
  word           | `boom`    | "boom"
  mention        | `@boom`   | "boom"
  quoted         | `"boom"`  | "boom"
  quoted_mention | `"@boom"` | "@boom"
  other_word     | `mast`    | "mast"
  other_mention  | `@mast`   | "mast"
}

test "each kind of condition reads a value as a finding does" (
  noted: Spelling,
  tested: Spelling,
  alternatives: List<Spelling>,
  is_negated: Bool,
) {
  values = [tested] + alternatives
  check = "is {if is_negated { "not" } else { "" }} {values.map(each => each.text).join(" or ")}"
  text = """
    severity B judge "x"
    part mast "mast"
    part boom "boom"
    topic met "Met" when on {check}
    topic by_part "By part" when part {check}
    topic other "Other"
    defect chafing say "met \{on}" when on {check} say "other \{on}"
    combine by part when on {check}
    """
  is_met = values.any(each => each.meaning == noted.meaning) != is_negated
  is_met_by_part = values.any(each => each.meaning == "mast") != is_negated

  line = "1 mast chafing B on={noted.text}"
  finding = triage_text(line, text).findings[0]
  expect finding.topic == if is_met { 0 } else if is_met_by_part { 1 } else { 2 }
  expect outcome(line, text).starts_with("met") == is_met
  expect (finding.shared_values[0] is not none) == is_met
}
