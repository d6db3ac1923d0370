// Where an error in the rules is reported, and in what words.
import server/scenarios { CommandResult }
import ../main { run_survey }

// The rules go on line 4.
fn run_with(rules: Str) -> CommandResult {
  opening = """
    severity A advise "must be \{remedy}"
    topic all "All"
    remedy replace "replaced"
    """
  run_survey("1 mast damp A replace reading=40", ["{opening}\n{rules}"])
}

fn refused(line: Int, message: Str) -> CommandResult {
  CommandResult { exit_code: 2, stderr: "fluent: r1:{line}: {message}\n" }
}

test "an undeclared detail comes before an unknown name, and is reported on its own line"
    with scenarios {
  rules = """
    topic other "Other" when severity is Z
    detail reading
    defect damp say "is wet" when
      meter
      >= 30
    part mast "mast"
    """
  message = "no detail rule declares meter"
  expect run_with(rules) == refused(7, message)
}

test "a misspelled field is reported at its `say`" with scenarios {
  rules = """
    defect damp
      say "is sodden" when raeding >= 30
      say "is damp (\{reading})"
    part mast "mast"
    """
  message = "raeding and reading are spelled almost alike; "
    + "correct one, or declare your details with a detail rule"
  expect run_with(rules) == refused(5, message)
}

test "a description that fits another part is reported at the vaguer one" with scenarios {
  rules = """
    defect damp say "is damp (\{reading})"
    part mizzen "mizzen mast"
    part mast "mast"
    """
  message = "the description of mast also fits mizzen; add a word that tells them apart"
  expect run_with(rules) == refused(6, message)
}

test "a topic's second position is reported on its own line" with scenarios {
  rules = """
    defect damp say "is damp (\{reading})"
    part mast "mast"
    order topics first all
      last all
    """
  message = "a position for all was already given at r1:6"
  expect run_with(rules) == refused(7, message)
}
