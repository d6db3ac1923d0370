// Declaring details with `detail` rules.
import server/scenarios { CommandResult }
import ../main { run_survey }
import ./house_style { report_of, short_house }

fn undeclared(line: Int, name: Str) -> CommandResult {
  CommandResult { exit_code: 2, stderr: "fluent: r2:{line}: no detail rule declares {name}\n" }
}

test "a misnamed detail is refused, and doesn't soften a finding" with scenarios {
  damp = """
    defect damp
      say "\{is|are} saturated (reading \{reading})" when meter >= 30
      say "\{shows|show} raised moisture (reading \{reading})"
    remedy dry "dried out"
    """
  bent = """
    detail at
    defect bent say "\{is|are} bent [at \{at}]"
    remedy repair "repaired [by \{tradesman}]"
    part mast "mast"
    """
  rudder = "detail reading\npart rudder \"spade rudder\""
  expect run_survey("1 rudder damp A dry reading=45", [short_house, damp, rudder])
    == undeclared(2, "meter")
  expect run_survey(`1 mast bent C at="the foot"`, [short_house, bent])
    == undeclared(3, "tradesman")
}

test "declared details may be spelled alike" with scenarios {
  findings = """
    1 hose old A replace date=2022
    2 pump old A replace rate="a drip a minute"
    """
  rules = """
    detail date, spare
    defect old say "expired in \{date}" say "\{leaks|leak} at \{rate}"
    remedy replace "replaced"
    """
  boat_rules = """
    part hose "gas hose"
    part pump "bilge pump"
    detail rate, date
    """
  expect run_survey(findings, [short_house, rules, boat_rules], "--width 0") == report_of([
    "The gas hose expired in 2022, and must be replaced before she sails. "
      + "The bilge pump leaks at a drip a minute, and must be replaced before she sails.",
  ])
}
