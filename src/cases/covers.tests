// Remedies that cover others.
import server/scenarios { CommandResult }
import ../main { run_survey }

const seacock_rules = """
  severity A advise "must be \{remedy} now"
  severity B advise "should be \{remedy}" judge "\{this|these} should be watched"
  topic plumbing "Plumbing" when area is plumbing
  topic rig "Rig" when area is rig
  defect corroded say "\{is|are} corroded"
  defect stiff say "\{is|are} stiff"
  defect cracked say "\{is|are} cracked"
  defect loose say "\{is|are} loose"
  defect torn say "\{is|are} torn"
  part cock "galley seacock" in plumbing short "seacock"
  part pump "bilge pump" in plumbing short "pump"
  part sail "mainsail" in rig
  """

const covering_remedies = """
  remedy replace "replaced [with \{with}]" covers repair, clean
  remedy repair "repaired [by \{by}]"
  remedy clean "cleaned"
  remedy secure "secured"
  """

test "a covered job is folded, and the body cites the job that took it" with scenarios {
  findings = """
    1 cock corroded B clean
    2 pump stiff B repair
    3 cock cracked B replace
    4 sail torn A repair
    """
  stdout = """
    Plumbing
    --------

    The galley seacock is corroded, and should be cleaned. [B.1] The bilge pump is stiff, and should be repaired. [B.2] The seacock is cracked, and should be replaced. [B.1]

    Rig
    ---

    The mainsail is torn, and must be repaired now. [A.1]

    Recommendations
    ---------------

    Severity A
    A.1 The mainsail is torn, and must be repaired now.

    Severity B
    B.1 The galley seacock is corroded and cracked, and should be replaced.
    B.2 The bilge pump is stiff, and should be repaired.

    """
  expect run_survey(findings, [seacock_rules, covering_remedies], "-r --width 0")
    == CommandResult { stdout }
}

test "without the list, `covers` changes nothing" with scenarios {
  findings = """
    1 cock corroded B clean
    2 pump stiff B repair
    3 cock cracked B replace
    4 sail torn A repair
    """
  stdout = """
    Plumbing
    --------

    The galley seacock is corroded, and should be cleaned. The bilge pump is stiff, and should be repaired. The seacock is cracked, and should be replaced.

    Rig
    ---

    The mainsail is torn, and must be repaired now.

    """
  expect run_survey(findings, [seacock_rules, covering_remedies], "--width 0")
    == CommandResult { stdout }
}

test "covering carries on, across files" with scenarios {
  findings = """
    1 cock corroded B clean
    2 cock stiff B service
    3 cock cracked B replace
    4 pump corroded B clean
    5 pump loose B secure
    6 pump cracked B replace
    """
  more = """
    remedy service "serviced" covers clean
    remedy clean "cleaned"
    remedy secure "secured"
    """
  stdout = """
    Plumbing
    --------

    The galley seacock is corroded, stiff and cracked, and should be cleaned, serviced and replaced. [B.1] The bilge pump is corroded, loose and cracked, and should be cleaned, secured and replaced. [B.2, B.3]

    Recommendations
    ---------------

    Severity B
    B.1 The galley seacock is corroded, stiff and cracked, and should be replaced.
    B.2 The bilge pump is corroded and cracked, and should be replaced.
    B.3 The bilge pump is loose, and should be secured.

    """
  remedies = "remedy replace \"replaced\" covers service\ncombine by part"
  expect run_survey(findings, [seacock_rules, remedies, more], "-r --width 0")
    == CommandResult { stdout }
}

test "a remedy with a detail takes in others, and isn't folded" with scenarios {
  findings = """
    1 cock cracked B replace with=bronze
    2 cock stiff B replace
    3 cock corroded B clean
    4 sail torn B repair by="a sailmaker"
    5 sail stiff B replace
    """
  stdout = """
    Plumbing
    --------

    The galley seacock is cracked, and should be replaced with bronze. [B.1] The seacock is also stiff, and should be replaced. [B.2] It is also corroded, and should be cleaned. [B.1]

    Rig
    ---

    The mainsail is torn, and should be repaired by a sailmaker. [B.3] The mainsail is also stiff, and should be replaced. [B.4]

    Recommendations
    ---------------

    Severity B
    B.1 The galley seacock is cracked and corroded, and should be replaced with bronze.
    B.2 The galley seacock is stiff, and should be replaced.
    B.3 The mainsail is torn, and should be repaired by a sailmaker.
    B.4 The mainsail is stiff, and should be replaced.

    """
  expect run_survey(findings, [seacock_rules, covering_remedies], "-r --width 0")
    == CommandResult { stdout }
}

test "an unhandled finding covers nothing" with scenarios {
  findings = """
    1 cock corroded B clean
    2 cock cracked B replace length=2cm
    3 pump cracked B replace
    """
  stdout = """
    Plumbing
    --------

    The galley seacock is corroded, and should be cleaned. [B.1] The bilge pump is cracked, and should be replaced. [B.2]

    Recommendations
    ---------------

    This list may be incomplete, as some findings are unhandled.

    Severity B
    B.1 The galley seacock is corroded, and should be cleaned.
    B.2 The bilge pump is cracked, and should be replaced.

    Unhandled findings
    ------------------

    - Line 2: 2 cock cracked B replace length=2cm
      (phrasing it as cracked would leave out the detail length)

    """
  expect run_survey(findings, [seacock_rules, covering_remedies], "-r --width 0")
    == CommandResult { exit_code: 1, stdout, stderr: "fluent: 1 finding is unhandled\n" }
}

test "a job's findings go by their noted remedies, and its advice links to all" with scenarios {
  findings = """
    1 cock corroded A clean
    2 cock cracked A replace
    """
  stdout = """
    Corrosion
    ---------

    The galley seacock is corroded, and must be cleaned now. [A.1]

    Plumbing
    --------

    The galley seacock is cracked, and must be replaced now. [A.1]

    Recommendations
    ---------------

    Severity A
    A.1 The galley seacock is cracked and corroded, and must be replaced now.

    Trace
    -----

    Corrosion, paragraph 1
      states 1: The galley seacock is corroded,
          cock in full, as it's new to the section
      judges 1 as A: and must be cleaned now. [A.1]

    Plumbing, paragraph 1
      states 2: The galley seacock is cracked,
          cock in full, as it's new to the section
      judges 2 as A: and must be replaced now. [A.1]

    Recommendation A.1
      states 2: The galley seacock is cracked
          cock in full, as it's new to the section
      states 1: and corroded,
      judges 2, 1 as A: and must be replaced now.

    """
  first = "topic rust \"Corrosion\" when defect is corroded\n{seacock_rules}"
  rest = "{covering_remedies}\norder findings by remedy"
  expect run_survey(findings, [first, rest], "-r --width 0 --trace") == CommandResult { stdout }
}

test "covering an unknown remedy, or itself, is an error with or without the list" with scenarios {
  findings = "1 cock corroded B clean"
  unknown = covering_remedies.replace("repair, clean", "repair, scrub")
  circle = covering_remedies
    .replace(`"cleaned"`, `"cleaned" covers secure`)
    .replace(`"secured"`, `"secured" covers replace`)
  options = each("-r --width 0", "--width 0")
  expect run_survey(findings, [seacock_rules, unknown], options)
    == CommandResult { exit_code: 2, stderr: "fluent: r2:1: unknown remedy scrub\n" }
  expect run_survey(findings, [seacock_rules, circle], options) == CommandResult {
    exit_code: 2,
    stderr: "fluent: r2:1: a remedy can't cover itself, "
      + "but replace covers clean covers secure covers replace\n",
  }
}
