// How conditions choose a finding's phrasing and its topic.
import server/scenarios { CommandResult }
import ../main { run_survey }

test "a detail too many or too few doesn't soften a finding" with scenarios {
  findings = """
    1 rudder damp A replace reading=45 at="the tip"
    2 deck damp A replace reading=20 at="the bow"
    3 sole damp A replace reading=30
    4 keel cracked A replace length=120
    """
  rules = """
    severity A advise "must be \{remedy}"
    topic all "All"
    remedy replace "replaced"
    defect damp
      say "is saturated" when reading >= 30
      say "is slightly damp [at \{at}]" when reading >= 15
    defect cracked
      say "is split at \{at}" when length > 100
      say "has a hairline crack \{length} mm long"
    part rudder "rudder"
    part deck "foredeck"
    part sole "cabin sole"
    part keel "keel"
    """
  stdout = """
    All
    ---

    The foredeck is slightly damp at the bow, and must be replaced. The cabin sole is saturated, and must be replaced.

    Unhandled findings
    ------------------

    - Line 1: 1 rudder damp A replace reading=45 at="the tip"
      (phrasing it as damp would leave out the detail at)
    - Line 4: 4 keel cracked A replace length=120
      (no phrasing of cracked applies; it may need another detail)

    """
  expect run_survey(findings, [rules], "--width 0")
    == CommandResult { exit_code: 1, stdout, stderr: "fluent: 2 findings are unhandled\n" }
}

test "a later `say` is used if it has the same `when`, or follows none that's met" with scenarios {
  findings = """
    1 rudder damp A replace reading=45 at="the tip"
    2 keel cracked A replace at="the root"
    """
  rules = """
    severity A advise "must be \{remedy}"
    topic all "All"
    remedy replace "replaced"
    defect damp
      say "is saturated" when reading >= 30
      say "is slightly damp [at \{at}]" when reading >= 15
      say "is wet through at \{at}" when reading >= 30
    defect cracked
      say "has a crack \{length} long"
      say "is cracked"
      say "is cracked at \{at}"
    part rudder "rudder"
    part keel "keel"
    """
  stdout = """
    All
    ---

    The rudder is wet through at the tip, and must be replaced. The keel is cracked at the root, and must be replaced.

    """
  expect run_survey(findings, [rules], "--width 0") == CommandResult { stdout }
}

test "a condition matches a mention that's written as it was noted" with scenarios {
  findings = """
    1 hose touching A reroute on=@elbow
    2 cable touching A reroute on=@tank
    """
  rules = """
    severity A advise "must be \{remedy}"
    topic text "Plain text" when on is "@elbow"
    topic other "Other" when on is not @elbow
    topic fire "Fire risks" when on is @elbow
    defect touching
      say "is being scorched by \{on}" when on is @elbow
      say "rests against \{on}"
    remedy reroute "rerouted"
    part hose "fuel hose"
    part cable "throttle cable"
    part elbow "exhaust elbow"
    part tank "water tank"
    """
  stdout = """
    Other
    -----

    The throttle cable rests against the water tank, and must be rerouted.

    Fire risks
    ----------

    The fuel hose is being scorched by the exhaust elbow, and must be rerouted.

    """
  expect run_survey(findings, [rules], "--width 0") == CommandResult { stdout }
}
