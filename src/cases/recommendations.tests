// The list of recommendations, and the references to it.
import server/scenarios { CommandResult }
import ../main { run_survey }

const plain_severities = """
  severity A advise "must be \{remedy} now" advise "\{has|have} to be \{remedy} at once"
  severity B advise "should be \{remedy}" judge "\{this|these} should be watched"
  """

const job_rules = """
  topic rig "Rig" when area is rig
  topic engine "Engine" when area is engine
  defect bent say "\{is|are} bent"
  defect worn say "\{is|are} worn"
  defect loose say "\{is|are} loose"
  defect chafed say "\{chafes|chafe} against \{on}"
  defect damp say "\{is|are} damp (reading \{reading})"
  remedy replace "replaced [with \{with}]"
  remedy secure "secured"
  part port "port chainplate" in rig short "chainplate"
  part stbd "starboard chainplate" in rig short "chainplate"
  part stay "inner forestay" in rig short "forestay"
  part hose "wet exhaust hose" in engine short "hose"
  part elbow "exhaust elbow" in engine short "elbow"
  """

test "a report with no remedies recommends none" with scenarios {
  stdout = """
    Rig
    ---

    The inner forestay is worn. This should be watched.

    Recommendations
    ---------------

    None.

    """
  expect run_survey("1 stay worn B", [plain_severities, job_rules], each("-r", "--recommendations"))
    == CommandResult { stdout }
}

test "a heading changes nothing without the option, and a second is an error" with scenarios {
  findings = "1 stay worn A replace"
  one = plain_severities.replace(`now"`, `now" heading "Urgent"`)
  two = plain_severities.replace("severity A", `severity A heading "Urgent" heading "Now"`)
  expect run_survey(findings, [one, job_rules]) == CommandResult {
    stdout: "Rig\n---\n\nThe inner forestay is worn, and must be replaced now.\n",
  }

  expect run_survey(findings, [two, job_rules], "-r")
    == CommandResult { exit_code: 2, stderr: "fluent: r1:1: a severity takes only one heading\n" }
}

test "each piece of advice cites its jobs, which are listed by severity" with scenarios {
  findings = """
    1 stay loose B secure
    2 port bent A replace
    3 stbd bent A replace
    4 hose worn A replace
    5 elbow worn B
    """
  stdout = """
    Rig
    ---

    The inner forestay is loose, and should be secured. [B.1] The port and starboard chainplates are bent, and must be replaced now. [A.1, A.2]

    Engine
    ------

    The wet exhaust hose is worn, and has to be replaced at once. [A.3]

    The exhaust elbow is worn. This should be watched.

    Recommendations
    ---------------

    Severity A
    A.1 The port chainplate is bent, and must be replaced now.
    A.2 The starboard chainplate is bent, and must be replaced now.
    A.3 The wet exhaust hose is worn, and must be replaced now.

    Severity B
    B.1 The inner forestay is loose, and should be secured.

    """
  rules = "{job_rules}\ncombine by defect, remedy"
  expect run_survey(findings, [plain_severities, rules], "--recommendations --width 0")
    == CommandResult { stdout }
}

test "a job that spans two topics is cited in both" with scenarios {
  findings = """
    1 stay damp A replace reading=40
    2 stay bent A replace
    3 stay worn A replace with=rod
    4 stay loose B replace
    """
  rules = job_rules.replace(
    "when area is rig",
    "when area is rig and defect is not damp\ntopic damp \"Moisture\" when defect is damp",
  )
  stdout = """
    Rig
    ---

    The inner forestay is bent, and must be replaced now. [A.1] It is also worn, and has to be replaced with rod at once. [A.2] The forestay is also loose, and should be replaced. [B.1]

    Moisture
    --------

    The inner forestay is damp (reading 40), and must be replaced now. [A.1]

    Recommendations
    ---------------

    Severity A
    A.1 The inner forestay is bent and is damp (reading 40). It must be replaced now.
    A.2 The inner forestay is worn, and must be replaced with rod now.

    Severity B
    B.1 The inner forestay is loose, and should be replaced.

    """
  expect run_survey(findings, [plain_severities, rules], "-r --width 0") == CommandResult { stdout }
}

test "references wrap like other words, and a job is indented past its number" with scenarios {
  findings = """
    1 elbow worn B replace
    2 hose chafed B secure on=@elbow
    3 hose loose B secure
    """
  severities = plain_severities + ` heading "Within three months"`
  stdout = """
    Engine
    ------

    The exhaust elbow is worn, and should be
    replaced. [B.1] The wet exhaust hose
    chafes against the elbow, and should be
    secured. [B.2] The hose is also loose,
    and should be secured. [B.2]

    Recommendations
    ---------------

    Within three months
    B.1 The exhaust elbow is worn, and
        should be replaced.
    B.2 The wet exhaust hose is loose and
        chafes against the exhaust elbow.
        The hose should be secured.

    """
  expect run_survey(findings, [severities, job_rules], "-r --width 40") == CommandResult { stdout }
}

test "the list warns of unhandled findings, and comes before them" with scenarios {
  findings = """
    1 mast bent A replace
    2 stay worn B replace
    """
  stdout = """
    Rig
    ---

    The inner forestay is worn, and should be replaced. [B.1]

    Recommendations
    ---------------

    This list may be incomplete, as some findings are unhandled.

    Severity B
    B.1 The inner forestay is worn, and should be replaced.

    Unhandled findings
    ------------------

    - Line 1: 1 mast bent A replace
      (unknown part "mast")

    """
  expect run_survey(findings, [plain_severities, job_rules], "-r")
    == CommandResult { exit_code: 1, stdout, stderr: "fluent: 1 finding is unhandled\n" }
}

test "the trace has the body's references, and then each job" with scenarios {
  findings = """
    1 hose loose A secure
    2 hose worn A replace
    3 hose bent A replace
    """
  severities = plain_severities.replace("severity A", `severity A heading "Before she sails"`)
  rules = "{job_rules}\ncombine by part\norder findings by remedy"
  stdout = """
    Engine
    ------

    The wet exhaust hose is worn, bent and loose, and must be replaced and secured now. [A.1, A.2]

    Recommendations
    ---------------

    Before she sails
    A.1 The wet exhaust hose is worn and bent, and must be replaced now.
    A.2 The wet exhaust hose is loose, and must be secured now.

    Trace
    -----

    Engine, paragraph 1
      states 2: The wet exhaust hose is worn,
          hose in full, as it's new to the section
      states 3: bent
      states 1: and loose,
      judges 2, 3, 1 as A: and must be replaced and secured now. [A.1, A.2]

    Recommendation A.1
      states 2: The wet exhaust hose is worn
          hose in full, as it's new to the section
      states 3: and bent,
      judges 2, 3 as A: and must be replaced now.

    Recommendation A.2
      states 1: The wet exhaust hose is loose,
          hose in full, as it's new to the section
      judges 1 as A: and must be secured now.

    """
  expect run_survey(findings, [severities, rules], "-r --trace --width 0")
    == CommandResult { stdout }
}
