// Reading Unicode's spaces as plain ones.
import random
import server/scenarios { CommandResult }
import ../main { run_survey }
import ./example { example_boat, example_findings, example_house }

test "a no-break space parts two words, and a line of one is blank" with scenarios {
  findings = """
    1 tank unsecured A replace\u{a0}
    \u{a0}
    2\u{202f}tank\u{2003}corroded A replace
    """
  rules = """
    severity A advise "must be \{remedy}"
    topic all "All"
    remedy replace "replaced"
    combine by part
    defect unsecured say "\{is|are} not\u{a0}secured"
    defect corroded
    \u{a0} say "\{is|are} corroded"
    part tank "fuel\u{a0}tank"
    """
  stdout = """
    All
    ---

    The fuel tank is corroded and is not secured. It must be replaced. [A.1]

    Recommendations
    ---------------

    Severity A
    A.1 The fuel tank is corroded and is not secured. It must be replaced.

    """
  expect run_survey(findings, [rules], "-r --width 0") == CommandResult { stdout }
}

// Unicode's space separators (Zs), written out so as not to share the program's way of finding
// them.
const spaces = " \u{a0}\u{1680}\u{2000}\u{2001}\u{2002}\u{2003}\u{2004}\u{2005}\u{2006}\u{2007}"
  + "\u{2008}\u{2009}\u{200a}\u{202f}\u{205f}\u{3000}"

fn with_any_spaces(text: Str, edit rng: random.Rng) -> Text {
  choices = spaces.char_list()
  var swapped = ""
  for c in text.chars {
    swapped.push_char(if c == ' ' { choices[rng.below(choices.size)] } else { c })
  }

  swapped
}

test "swapping spaces for others of Unicode's changes nothing" (seed: u64, width: u8)
    with scenarios {
  set_time_limit(120s)
  var rng = random.new(seed)
  findings = "{example_findings}\n \n #  A comment\n x1 sail torn A  \n x2 sail torn A at=\" \"\n"
  rules = "{example_house}\n \n{example_boat}"
  options = "-r --trace --width {width}"
  plain = run_survey(findings, [rules], options)
  expect plain.stderr == "fluent: 2 findings are unhandled\n"
  expect run_survey(
    with_any_spaces(findings, edit rng),
    [with_any_spaces(rules, edit rng)],
    options,
  ) == plain
}
