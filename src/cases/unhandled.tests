// Findings that the rules can't express.
import server/scenarios { CommandResult }
import ../main { run_survey }

test "each unhandled finding has its reason, and a lone @ names no part" with scenarios {
  findings = """
    1 mast chafed A replace on="@"
    1 mast damp A replace reading=40
    3 mast chafed A replace on=@
    4 mast damp A replace reading=high
    5 mast chafed A on=rope
    6 mast chafed A move on=rope
    7 keel chafed A replace on=rope
    """
  rules = """
    severity A advise "must be \{remedy}"
    topic rig "Rig" when area is rig
    remedy replace "replaced"
    remedy move "moved to \{to}"
    defect chafed
      say "chafes at the mark" when on is @
      say "chafes on \{on}"
    defect damp say "is wet" when reading >= 30
    part mast "mast" in rig
    part keel "keel"
    """
  stdout = """
    Rig
    ---

    The mast chafes at the mark, and must be replaced.

    Unhandled findings
    ------------------

    - Line 2: 1 mast damp A replace reading=40
      (the label 1 was already used on line 1)
    - Line 3: 3 mast chafed A replace on=@
      (unknown part "")
    - Line 4: 4 mast damp A replace reading=high
      (a rule compares "high" with a number, and it isn't one)
    - Line 5: 5 mast chafed A on=rope
      (severity A needs a remedy)
    - Line 6: 6 mast chafed A move on=rope
      (the remedy move needs a detail that's missing)
    - Line 7: 7 keel chafed A replace on=rope
      (no topic takes it)

    """
  expect run_survey(findings, [rules], "--width 0")
    == CommandResult { exit_code: 1, stdout, stderr: "fluent: 6 findings are unhandled\n" }
}
