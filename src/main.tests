// These tests run the real main on a simulated machine.
import random
import server/scenarios { CommandResult, run_command, start_command, write_file }

// Runs the command on a machine that has just these files. The rule files are r1, r2 and so on.
pub fn run_survey(findings: Str, rule_files: [Str], options: Str = "") -> CommandResult {
  var outcome = CommandResult {}
  scenarios.run(main, autostart: false, () => {
    var names = "f"
    write_file("f", findings)
    for at, rules in rule_files {
      write_file("r{at + 1}", rules)
      names.add(" r{at + 1}")
    }

    outcome = run_command("{names} {options}")
  })

  outcome
}

const house = """
  severity A advise "must be \{remedy} at once" advise "\{has|have} to be \{remedy} now"
  severity C judge "\{this is|these are} cosmetic"
  topic hull "Hull" when area is hull
  topic rig "Rig" when area is rig
  defect bent say "\{is|are} bent [at \{where}]"
  defect rusty say "\{is|are} rusty"
  remedy replace "replaced"
  """

const boat = """
  title "Kittiwake"
  part mast "mast" in rig
  part boom "boom" in rig
  part bolts "keel bolts" in hull plural
  """

const notes = """
  1 mast bent A replace where="the heel"  # photo 3
  2 boom bent C
  3 bolts rusty A replace
  """

const expected = """
  Kittiwake
  =========

  Hull
  ----

  The keel bolts are rusty, and must be replaced at once.

  Rig
  ---

  The mast is bent at the heel, and has to be replaced now.

  The boom is bent. This is cosmetic.

  """

fn with_sample_files(scene: fn()) {
  files = [("house", house), ("boat", boat), ("notes", notes)]
  scenarios.run(main, autostart: false, files: files.map(x => (x.0, x.1.bytes)), scene)
}

test "findings from a file or standard input become a report" with scenarios {
  with_sample_files(() => {
    expect run_command("notes house boat") == CommandResult { stdout: expected }
    expect run_command("- house boat", input: notes) == CommandResult { stdout: expected }
    expect run_command("- house", input: "") == CommandResult {}
    expect run_command("notes house boat --width 0").stdout.contains("This is cosmetic.\n")
    expect run_command("notes house boat -w 20").stdout.contains("\nThe keel bolts are\nrusty,")
  })
}

const expected_trace = """
  Trace
  -----

  Rig, paragraph 1
    states 1, 2: The mast and the boom are bent,
        mast in full, as it's new to the section
        boom in full, as it's new to the section
    judges 1, 2 as A: and must be replaced at once.
    states 3: The boom is rusty,
        boom in full, as no shorter name is clear
    judges 3 as A: and has to be replaced now.
    states 4: It is also worn,
        boom by a pronoun
    judges 4 as A: and must be replaced at once.

  Rig, paragraph 2
    states 5: The boom is bent at the spinnaker pole.
        boom in full, as no shorter name is clear
        pole in full, as it's new to the section
    judges 5 as C: This is cosmetic.
    states 6: The pole is rusty.
        pole by the short name "pole"
    judges 6 as C: This is cosmetic.

  """

test "the trace follows the report, and links each clause to its findings" with scenarios {
  with_sample_files(() => {
    more = """
      combine by defect
      defect worn say "\{is|are} worn"
      part pole "spinnaker pole" in rig short "pole"
      """
    write_file("more", more)
    input = """
      1 mast bent A replace
      2 boom bent A replace
      3 boom rusty A replace
      4 boom worn A replace
      5 boom bent C where=@pole
      6 pole rusty C
      """
    plain = run_command("- house boat more", input: input).stdout
    expect run_command("- house boat more --trace", input: input)
      == CommandResult { stdout: "{plain}\n{expected_trace}" }
  })
}

test "unhandled findings are listed after the body, and the exit code is 1" with scenarios {
  with_sample_files(() => {
    expect run_command("- house boat", input: "{notes}\n4 sail\ttorn\u{1b} A") == CommandResult {
      exit_code: 1,
      stdout: expected
        + "\nUnhandled findings\n------------------\n\n"
        + "- Line 4: 4 sail torn\u{fffd} A\n  (unknown part \"sail\")\n",
      stderr: "fluent: 1 finding is unhandled\n",
    }
  })
}

test "a finding after a comment and a word processor's line break is reported" with scenarios {
  with_sample_files(() => {
    expect run_command("- house boat", input: "# Aloft\u{2028}{notes}")
      == CommandResult { stdout: expected }
  })
}

test "bad rules, files or arguments give no report, and the exit code is 2" with scenarios {
  with_sample_files(() => {
    write_file("latin", [0xe9])
    expect run_command("notes house house") == CommandResult {
      exit_code: 2,
      stderr: "fluent: house:1: severity A was already given at house:1\n",
    }

    expect run_command("x house")
      == CommandResult { exit_code: 2, stderr: "fluent: x: no such file or folder\n" }
    expect run_command(each("latin house", "notes", "notes house -w -1")).exit_code == 2
  })
}

test "a reader that goes away ends the tool with 141" with scenarios {
  with_sample_files(() => {
    process = start_command("notes house boat")
    process.close_output()
    expect process.wait_for_exit(1m) == 141
  })
}

const example_findings: Str = embed "../examples/kittiwake.findings"
const example_house: Str = embed "../examples/house.rules"
const example_boat: Str = embed "../examples/kittiwake.rules"
const example_report: Str = embed "../examples/kittiwake.txt"

test "the example's eighty findings give the report that's kept beside them" with scenarios {
  expect run_survey(example_findings, [example_house, example_boat])
    == CommandResult { stdout: example_report }
}

test "the example has 64 jobs, and citing them changes none of its words" with scenarios {
  rules = [example_house, example_boat]
  printed = run_survey(example_findings, rules, "--width 0 -r").stdout
  (body, some(list)) = printed.cut_text("\nRecommendations\n") else panic("there's a list")
  uncited = body.split_text(" [").map(piece => copy (piece.cut(']').1 else piece)).join("")
  expect uncited == run_survey(example_findings, rules, "--width 0").stdout
  expect list.lines().count(row => row.get(1) == '.') == 64
}

test "the example's replace covers repair, service, clean and polish" with scenarios {
  findings = "1 gland worn C {each("repair", "service", "clean", "polish")}\n2 gland bent C replace"
  expect run_survey(findings, [example_house, example_boat], "-r -w 0").stdout.ends_with(
    "maintenance\nC.1 The stern gland is worn and bent, and can be replaced at the next lay-up.\n"
  )
}

const short_house = """
  severity A advise "must be \{remedy} before she sails"
  severity C advise "could be \{remedy} when convenient" judge "\{this is|these are} only cosmetic"
  topic all "Findings"
  """

fn report_of(paragraphs: [Str]) -> CommandResult {
  CommandResult { stdout: "Findings\n--------\n\n{paragraphs.join("\n\n")}\n" }
}

fn undeclared(line: Int, name: Str) -> CommandResult {
  CommandResult { exit_code: 2, stderr: "fluent: r2:{line}: no detail rule declares {name}\n" }
}

test "a misnamed detail is refused, and doesn't soften a finding" with scenarios {
  damp = """
    defect damp
      say "\{is|are} saturated (reading \{reading})" when meter >= 30
      say "\{shows|show} raised moisture (reading \{reading})"
    remedy dry "dried out"
    """
  bent = """
    detail at
    defect bent say "\{is|are} bent [at \{at}]"
    remedy repair "repaired [by \{tradesman}]"
    part mast "mast"
    """
  rudder = "detail reading\npart rudder \"spade rudder\""
  expect run_survey("1 rudder damp A dry reading=45", [short_house, damp, rudder])
    == undeclared(2, "meter")
  expect run_survey(`1 mast bent C at="the foot"`, [short_house, bent])
    == undeclared(3, "tradesman")
}

test "declared details may be spelled alike" with scenarios {
  findings = """
    1 hose old A replace date=2022
    2 pump old A replace rate="a drip a minute"
    """
  rules = """
    detail date, spare
    defect old say "expired in \{date}" say "\{leaks|leak} at \{rate}"
    remedy replace "replaced"
    """
  boat_rules = """
    part hose "gas hose"
    part pump "bilge pump"
    detail rate, date
    """
  expect run_survey(findings, [short_house, rules, boat_rules], "--width 0") == report_of([
    "The gas hose expired in 2022, and must be replaced before she sails. "
      + "The bilge pump leaks at a drip a minute, and must be replaced before she sails.",
  ])
}

const deck_rules = """
  combine by part
  defect cracked say "\{is|are} cracked"
  defect stained say "\{is|are} stained"
  defect faded say "\{is|are} faded"
  remedy repair "repaired"
  remedy clean "cleaned"
  part rudder "spade rudder" short "rudder"
  part hood "sprayhood"
  part hatch "forward hatch" short "hatch"
  part keel "keel"
  """

test "a mild verdict doesn't follow a serious finding in its paragraph" with scenarios {
  findings = """
    1 rudder cracked A repair
    2 rudder stained C
    3 rudder faded C
    4 hood faded C
    5 hatch cracked A repair
    """
  expect run_survey(findings, [short_house, deck_rules], "--width 0") == report_of([
    "The spade rudder is cracked, and must be repaired before she sails.",
    "The rudder is stained and faded. These are only cosmetic. "
      + "The sprayhood is faded. This is only cosmetic. "
      + "The forward hatch is cracked, and must be repaired before she sails.",
  ])
}

test "a break before a verdict doesn't move those of the paragraphs rule" with scenarios {
  findings = """
    1 rudder cracked A repair
    2 hood stained C clean
    3 hatch faded C
    4 keel stained C
    5 hatch cracked A repair
    """
  expect run_survey(findings, [short_house, deck_rules, "paragraphs up to 4"], "--width 0")
    == report_of([
      "The spade rudder is cracked, and must be repaired before she sails. "
        + "The sprayhood is stained, and could be cleaned when convenient.",
      "The forward hatch is faded. This is only cosmetic.",
      "The keel is stained. This is only cosmetic. "
        + "The hatch is cracked, and must be repaired before she sails.",
    ])
}

test "a part is named again after a detail that could be taken for it" with scenarios {
  findings = """
    1 hose chafed A replace on="a fuel pipe"
    2 hose perished A replace
    3 rudder damp A dry reading=38
    4 rudder leaking A dry rate=slow
    5 main chafed A move on="a bracket"
    6 lift perished A move
    """
  rules = """
    combine by part
    combine by remedy
    defect perished say "\{is|are} perished"
    defect chafed say "\{chafes|chafe} against \{on}"
    defect damp say "\{shows|show} a moisture reading of \{reading}"
    defect leaking say "\{weeps|weep}" when rate is slow
    remedy replace "replaced"
    remedy dry "dried out"
    remedy move "rerouted"
    part hose "wet exhaust hose" short "hose"
    part rudder "spade rudder" short "rudder"
    part main "main halyard" short "halyard"
    part lift "topping lift" short "lift"
    """
  expect run_survey(findings, [short_house, rules], "--width 0") == report_of([
    "The wet exhaust hose is perished and chafes against a fuel pipe. "
      + "The hose must be replaced before she sails. "
      + "The spade rudder shows a moisture reading of 38, and weeps. "
      + "It must be dried out before she sails. "
      + "The main halyard chafes against a bracket, and the topping lift is perished. "
      + "Both must be rerouted before she sails.",
  ])
}

const remedy_rules = """
  combine by part
  combine by defect
  defect perished say "\{is|are} perished"
  defect chafed say "\{is|are} chafed"
  defect stained say "\{is|are} stained"
  defect torn say "\{is|are} torn"
  remedy replace "replaced [with \{with}]"
  remedy repair "repaired [by \{by}]"
  remedy clean "cleaned"
  part hose "fuel hose" short "hose"
  part main "mainsail"
  part jib "storm jib" short "jib"
  """

test "a remedy with a detail isn't repeated without it" with scenarios {
  findings = """
    1 hose chafed A replace with="steel pipe"
    2 hose perished A replace
    3 hose stained A clean
    """
  expect run_survey(findings, [short_house, remedy_rules], "--width 0") == report_of([
    "The fuel hose is chafed, and must be replaced with steel pipe before she sails. "
      + "The hose is also perished and stained, and must be replaced and cleaned before she sails.",
  ])
}

test "a remedy's detail doesn't spread to another remedy" with scenarios {
  findings = """
    1 main stained A clean
    2 main torn A repair by="a sailmaker"
    3 jib torn A repair by="a sailmaker"
    """
  expect run_survey(findings, [short_house, remedy_rules], "--width 0") == report_of([
    "The mainsail is stained, and must be cleaned before she sails. "
      + "The mainsail and the storm jib are torn, "
      + "and must be repaired by a sailmaker before she sails.",
  ])
}

const plain_severities = """
  severity A advise "must be \{remedy} now" advise "\{has|have} to be \{remedy} at once"
  severity B advise "should be \{remedy}" judge "\{this|these} should be watched"
  """

const job_rules = """
  topic rig "Rig" when area is rig
  topic engine "Engine" when area is engine
  defect bent say "\{is|are} bent"
  defect worn say "\{is|are} worn"
  defect loose say "\{is|are} loose"
  defect chafed say "\{chafes|chafe} against \{on}"
  defect damp say "\{is|are} damp (reading \{reading})"
  remedy replace "replaced [with \{with}]"
  remedy secure "secured"
  part port "port chainplate" in rig short "chainplate"
  part stbd "starboard chainplate" in rig short "chainplate"
  part stay "inner forestay" in rig short "forestay"
  part hose "wet exhaust hose" in engine short "hose"
  part elbow "exhaust elbow" in engine short "elbow"
  """

test "a report with no remedies recommends none" with scenarios {
  stdout = """
    Rig
    ---

    The inner forestay is worn. This should be watched.

    Recommendations
    ---------------

    None.

    """
  expect run_survey("1 stay worn B", [plain_severities, job_rules], each("-r", "--recommendations"))
    == CommandResult { stdout }
}

test "a heading changes nothing without the option, and a second is an error" with scenarios {
  findings = "1 stay worn A replace"
  one = plain_severities.replace(`now"`, `now" heading "Urgent"`)
  two = plain_severities.replace("severity A", `severity A heading "Urgent" heading "Now"`)
  expect run_survey(findings, [one, job_rules]) == CommandResult {
    stdout: "Rig\n---\n\nThe inner forestay is worn, and must be replaced now.\n",
  }

  expect run_survey(findings, [two, job_rules], "-r")
    == CommandResult { exit_code: 2, stderr: "fluent: r1:1: a severity takes only one heading\n" }
}

test "each piece of advice cites its jobs, which are listed by severity" with scenarios {
  findings = """
    1 stay loose B secure
    2 port bent A replace
    3 stbd bent A replace
    4 hose worn A replace
    5 elbow worn B
    """
  stdout = """
    Rig
    ---

    The inner forestay is loose, and should be secured. [B.1] The port and starboard chainplates are bent, and must be replaced now. [A.1, A.2]

    Engine
    ------

    The wet exhaust hose is worn, and has to be replaced at once. [A.3]

    The exhaust elbow is worn. This should be watched.

    Recommendations
    ---------------

    Severity A
    A.1 The port chainplate is bent, and must be replaced now.
    A.2 The starboard chainplate is bent, and must be replaced now.
    A.3 The wet exhaust hose is worn, and must be replaced now.

    Severity B
    B.1 The inner forestay is loose, and should be secured.

    """
  rules = "{job_rules}\ncombine by defect, remedy"
  expect run_survey(findings, [plain_severities, rules], "--recommendations --width 0")
    == CommandResult { stdout }
}

test "a job that spans two topics is cited in both" with scenarios {
  findings = """
    1 stay damp A replace reading=40
    2 stay bent A replace
    3 stay worn A replace with=rod
    4 stay loose B replace
    """
  rules = job_rules.replace(
    "when area is rig",
    "when area is rig and defect is not damp\ntopic damp \"Moisture\" when defect is damp",
  )
  stdout = """
    Rig
    ---

    The inner forestay is bent, and must be replaced now. [A.1] It is also worn, and has to be replaced with rod at once. [A.2] The forestay is also loose, and should be replaced. [B.1]

    Moisture
    --------

    The inner forestay is damp (reading 40), and must be replaced now. [A.1]

    Recommendations
    ---------------

    Severity A
    A.1 The inner forestay is bent and is damp (reading 40). It must be replaced now.
    A.2 The inner forestay is worn, and must be replaced with rod now.

    Severity B
    B.1 The inner forestay is loose, and should be replaced.

    """
  expect run_survey(findings, [plain_severities, rules], "-r --width 0") == CommandResult { stdout }
}

test "references wrap like other words, and a job is indented past its number" with scenarios {
  findings = """
    1 elbow worn B replace
    2 hose chafed B secure on=@elbow
    3 hose loose B secure
    """
  severities = plain_severities + ` heading "Within three months"`
  stdout = """
    Engine
    ------

    The exhaust elbow is worn, and should be
    replaced. [B.1] The wet exhaust hose
    chafes against the elbow, and should be
    secured. [B.2] The hose is also loose,
    and should be secured. [B.2]

    Recommendations
    ---------------

    Within three months
    B.1 The exhaust elbow is worn, and
        should be replaced.
    B.2 The wet exhaust hose is loose and
        chafes against the exhaust elbow.
        The hose should be secured.

    """
  expect run_survey(findings, [severities, job_rules], "-r --width 40") == CommandResult { stdout }
}

test "the list warns of unhandled findings, and comes before them" with scenarios {
  findings = """
    1 mast bent A replace
    2 stay worn B replace
    """
  stdout = """
    Rig
    ---

    The inner forestay is worn, and should be replaced. [B.1]

    Recommendations
    ---------------

    This list may be incomplete, as some findings are unhandled.

    Severity B
    B.1 The inner forestay is worn, and should be replaced.

    Unhandled findings
    ------------------

    - Line 1: 1 mast bent A replace
      (unknown part "mast")

    """
  expect run_survey(findings, [plain_severities, job_rules], "-r")
    == CommandResult { exit_code: 1, stdout, stderr: "fluent: 1 finding is unhandled\n" }
}

test "the trace has the body's references, and then each job" with scenarios {
  findings = """
    1 hose loose A secure
    2 hose worn A replace
    3 hose bent A replace
    """
  severities = plain_severities.replace("severity A", `severity A heading "Before she sails"`)
  rules = "{job_rules}\ncombine by part\norder findings by remedy"
  stdout = """
    Engine
    ------

    The wet exhaust hose is worn, bent and loose, and must be replaced and secured now. [A.1, A.2]

    Recommendations
    ---------------

    Before she sails
    A.1 The wet exhaust hose is worn and bent, and must be replaced now.
    A.2 The wet exhaust hose is loose, and must be secured now.

    Trace
    -----

    Engine, paragraph 1
      states 2: The wet exhaust hose is worn,
          hose in full, as it's new to the section
      states 3: bent
      states 1: and loose,
      judges 2, 3, 1 as A: and must be replaced and secured now. [A.1, A.2]

    Recommendation A.1
      states 2: The wet exhaust hose is worn
          hose in full, as it's new to the section
      states 3: and bent,
      judges 2, 3 as A: and must be replaced now.

    Recommendation A.2
      states 1: The wet exhaust hose is loose,
          hose in full, as it's new to the section
      judges 1 as A: and must be secured now.

    """
  expect run_survey(findings, [severities, rules], "-r --trace --width 0")
    == CommandResult { stdout }
}

const seacock_rules = """
  severity A advise "must be \{remedy} now"
  severity B advise "should be \{remedy}" judge "\{this|these} should be watched"
  topic plumbing "Plumbing" when area is plumbing
  topic rig "Rig" when area is rig
  defect corroded say "\{is|are} corroded"
  defect stiff say "\{is|are} stiff"
  defect cracked say "\{is|are} cracked"
  defect loose say "\{is|are} loose"
  defect torn say "\{is|are} torn"
  part cock "galley seacock" in plumbing short "seacock"
  part pump "bilge pump" in plumbing short "pump"
  part sail "mainsail" in rig
  """

const covering_remedies = """
  remedy replace "replaced [with \{with}]" covers repair, clean
  remedy repair "repaired [by \{by}]"
  remedy clean "cleaned"
  remedy secure "secured"
  """

test "a covered job is folded, and the body cites the job that took it" with scenarios {
  findings = """
    1 cock corroded B clean
    2 pump stiff B repair
    3 cock cracked B replace
    4 sail torn A repair
    """
  stdout = """
    Plumbing
    --------

    The galley seacock is corroded, and should be cleaned. [B.1] The bilge pump is stiff, and should be repaired. [B.2] The seacock is cracked, and should be replaced. [B.1]

    Rig
    ---

    The mainsail is torn, and must be repaired now. [A.1]

    Recommendations
    ---------------

    Severity A
    A.1 The mainsail is torn, and must be repaired now.

    Severity B
    B.1 The galley seacock is corroded and cracked, and should be replaced.
    B.2 The bilge pump is stiff, and should be repaired.

    """
  expect run_survey(findings, [seacock_rules, covering_remedies], "-r --width 0")
    == CommandResult { stdout }
}

test "without the list, `covers` changes nothing" with scenarios {
  findings = """
    1 cock corroded B clean
    2 pump stiff B repair
    3 cock cracked B replace
    4 sail torn A repair
    """
  stdout = """
    Plumbing
    --------

    The galley seacock is corroded, and should be cleaned. The bilge pump is stiff, and should be repaired. The seacock is cracked, and should be replaced.

    Rig
    ---

    The mainsail is torn, and must be repaired now.

    """
  expect run_survey(findings, [seacock_rules, covering_remedies], "--width 0")
    == CommandResult { stdout }
}

test "covering carries on, across files" with scenarios {
  findings = """
    1 cock corroded B clean
    2 cock stiff B service
    3 cock cracked B replace
    4 pump corroded B clean
    5 pump loose B secure
    6 pump cracked B replace
    """
  more = """
    remedy service "serviced" covers clean
    remedy clean "cleaned"
    remedy secure "secured"
    """
  stdout = """
    Plumbing
    --------

    The galley seacock is corroded, stiff and cracked, and should be cleaned, serviced and replaced. [B.1] The bilge pump is corroded, loose and cracked, and should be cleaned, secured and replaced. [B.2, B.3]

    Recommendations
    ---------------

    Severity B
    B.1 The galley seacock is corroded, stiff and cracked, and should be replaced.
    B.2 The bilge pump is corroded and cracked, and should be replaced.
    B.3 The bilge pump is loose, and should be secured.

    """
  remedies = "remedy replace \"replaced\" covers service\ncombine by part"
  expect run_survey(findings, [seacock_rules, remedies, more], "-r --width 0")
    == CommandResult { stdout }
}

test "a remedy with a detail takes in others, and isn't folded" with scenarios {
  findings = """
    1 cock cracked B replace with=bronze
    2 cock stiff B replace
    3 cock corroded B clean
    4 sail torn B repair by="a sailmaker"
    5 sail stiff B replace
    """
  stdout = """
    Plumbing
    --------

    The galley seacock is cracked, and should be replaced with bronze. [B.1] The seacock is also stiff, and should be replaced. [B.2] It is also corroded, and should be cleaned. [B.1]

    Rig
    ---

    The mainsail is torn, and should be repaired by a sailmaker. [B.3] The mainsail is also stiff, and should be replaced. [B.4]

    Recommendations
    ---------------

    Severity B
    B.1 The galley seacock is cracked and corroded, and should be replaced with bronze.
    B.2 The galley seacock is stiff, and should be replaced.
    B.3 The mainsail is torn, and should be repaired by a sailmaker.
    B.4 The mainsail is stiff, and should be replaced.

    """
  expect run_survey(findings, [seacock_rules, covering_remedies], "-r --width 0")
    == CommandResult { stdout }
}

test "an unhandled finding covers nothing" with scenarios {
  findings = """
    1 cock corroded B clean
    2 cock cracked B replace length=2cm
    3 pump cracked B replace
    """
  stdout = """
    Plumbing
    --------

    The galley seacock is corroded, and should be cleaned. [B.1] The bilge pump is cracked, and should be replaced. [B.2]

    Recommendations
    ---------------

    This list may be incomplete, as some findings are unhandled.

    Severity B
    B.1 The galley seacock is corroded, and should be cleaned.
    B.2 The bilge pump is cracked, and should be replaced.

    Unhandled findings
    ------------------

    - Line 2: 2 cock cracked B replace length=2cm
      (phrasing it as cracked would leave out the detail length)

    """
  expect run_survey(findings, [seacock_rules, covering_remedies], "-r --width 0")
    == CommandResult { exit_code: 1, stdout, stderr: "fluent: 1 finding is unhandled\n" }
}

test "a job's findings go by their noted remedies, and its advice links to all" with scenarios {
  findings = """
    1 cock corroded A clean
    2 cock cracked A replace
    """
  stdout = """
    Corrosion
    ---------

    The galley seacock is corroded, and must be cleaned now. [A.1]

    Plumbing
    --------

    The galley seacock is cracked, and must be replaced now. [A.1]

    Recommendations
    ---------------

    Severity A
    A.1 The galley seacock is cracked and corroded, and must be replaced now.

    Trace
    -----

    Corrosion, paragraph 1
      states 1: The galley seacock is corroded,
          cock in full, as it's new to the section
      judges 1 as A: and must be cleaned now. [A.1]

    Plumbing, paragraph 1
      states 2: The galley seacock is cracked,
          cock in full, as it's new to the section
      judges 2 as A: and must be replaced now. [A.1]

    Recommendation A.1
      states 2: The galley seacock is cracked
          cock in full, as it's new to the section
      states 1: and corroded,
      judges 2, 1 as A: and must be replaced now.

    """
  first = "topic rust \"Corrosion\" when defect is corroded\n{seacock_rules}"
  rest = "{covering_remedies}\norder findings by remedy"
  expect run_survey(findings, [first, rest], "-r --width 0 --trace") == CommandResult { stdout }
}

test "covering an unknown remedy, or itself, is an error with or without the list" with scenarios {
  findings = "1 cock corroded B clean"
  unknown = covering_remedies.replace("repair, clean", "repair, scrub")
  circle = covering_remedies
    .replace(`"cleaned"`, `"cleaned" covers secure`)
    .replace(`"secured"`, `"secured" covers replace`)
  options = each("-r --width 0", "--width 0")
  expect run_survey(findings, [seacock_rules, unknown], options)
    == CommandResult { exit_code: 2, stderr: "fluent: r2:1: unknown remedy scrub\n" }
  expect run_survey(findings, [seacock_rules, circle], options) == CommandResult {
    exit_code: 2,
    stderr: "fluent: r2:1: a remedy can't cover itself, "
      + "but replace covers clean covers secure covers replace\n",
  }
}

test "a detail too many or too few doesn't soften a finding" with scenarios {
  findings = """
    1 rudder damp A replace reading=45 at="the tip"
    2 deck damp A replace reading=20 at="the bow"
    3 sole damp A replace reading=30
    4 keel cracked A replace length=120
    """
  rules = """
    severity A advise "must be \{remedy}"
    topic all "All"
    remedy replace "replaced"
    defect damp
      say "is saturated" when reading >= 30
      say "is slightly damp [at \{at}]" when reading >= 15
    defect cracked
      say "is split at \{at}" when length > 100
      say "has a hairline crack \{length} mm long"
    part rudder "rudder"
    part deck "foredeck"
    part sole "cabin sole"
    part keel "keel"
    """
  stdout = """
    All
    ---

    The foredeck is slightly damp at the bow, and must be replaced. The cabin sole is saturated, and must be replaced.

    Unhandled findings
    ------------------

    - Line 1: 1 rudder damp A replace reading=45 at="the tip"
      (phrasing it as damp would leave out the detail at)
    - Line 4: 4 keel cracked A replace length=120
      (no phrasing of cracked applies; it may need another detail)

    """
  expect run_survey(findings, [rules], "--width 0")
    == CommandResult { exit_code: 1, stdout, stderr: "fluent: 2 findings are unhandled\n" }
}

test "a later `say` is used if it has the same `when`, or follows none that's met" with scenarios {
  findings = """
    1 rudder damp A replace reading=45 at="the tip"
    2 keel cracked A replace at="the root"
    """
  rules = """
    severity A advise "must be \{remedy}"
    topic all "All"
    remedy replace "replaced"
    defect damp
      say "is saturated" when reading >= 30
      say "is slightly damp [at \{at}]" when reading >= 15
      say "is wet through at \{at}" when reading >= 30
    defect cracked
      say "has a crack \{length} long"
      say "is cracked"
      say "is cracked at \{at}"
    part rudder "rudder"
    part keel "keel"
    """
  stdout = """
    All
    ---

    The rudder is wet through at the tip, and must be replaced. The keel is cracked at the root, and must be replaced.

    """
  expect run_survey(findings, [rules], "--width 0") == CommandResult { stdout }
}

test "a condition matches a mention that's written as it was noted" with scenarios {
  findings = """
    1 hose touching A reroute on=@elbow
    2 cable touching A reroute on=@tank
    """
  rules = """
    severity A advise "must be \{remedy}"
    topic text "Plain text" when on is "@elbow"
    topic other "Other" when on is not @elbow
    topic fire "Fire risks" when on is @elbow
    defect touching
      say "is being scorched by \{on}" when on is @elbow
      say "rests against \{on}"
    remedy reroute "rerouted"
    part hose "fuel hose"
    part cable "throttle cable"
    part elbow "exhaust elbow"
    part tank "water tank"
    """
  stdout = """
    Other
    -----

    The throttle cable rests against the water tank, and must be rerouted.

    Fire risks
    ----------

    The fuel hose is being scorched by the exhaust elbow, and must be rerouted.

    """
  expect run_survey(findings, [rules], "--width 0") == CommandResult { stdout }
}

test "a no-break space parts two words, and a line of one is blank" with scenarios {
  findings = """
    1 tank unsecured A replace\u{a0}
    \u{a0}
    2\u{202f}tank\u{2003}corroded A replace
    """
  rules = """
    severity A advise "must be \{remedy}"
    topic all "All"
    remedy replace "replaced"
    combine by part
    defect unsecured say "\{is|are} not\u{a0}secured"
    defect corroded
    \u{a0} say "\{is|are} corroded"
    part tank "fuel\u{a0}tank"
    """
  stdout = """
    All
    ---

    The fuel tank is corroded and is not secured. It must be replaced. [A.1]

    Recommendations
    ---------------

    Severity A
    A.1 The fuel tank is corroded and is not secured. It must be replaced.

    """
  expect run_survey(findings, [rules], "-r --width 0") == CommandResult { stdout }
}

// Unicode's space separators (Zs), written out so as not to share the program's way of finding
// them.
const spaces = " \u{a0}\u{1680}\u{2000}\u{2001}\u{2002}\u{2003}\u{2004}\u{2005}\u{2006}\u{2007}"
  + "\u{2008}\u{2009}\u{200a}\u{202f}\u{205f}\u{3000}"

fn with_any_spaces(text: Str, edit rng: random.Rng) -> Text {
  choices = spaces.char_list()
  var swapped = ""
  for c in text.chars {
    swapped.push_char(if c == ' ' { choices[rng.below(choices.size)] } else { c })
  }

  swapped
}

test "swapping spaces for others of Unicode's changes nothing" (seed: u64, width: u8)
    with scenarios {
  set_time_limit(120s)
  var rng = random.new(seed)
  findings = "{example_findings}\n \n #  A comment\n x1 sail torn A  \n x2 sail torn A at=\" \"\n"
  rules = "{example_house}\n \n{example_boat}"
  options = "-r --trace --width {width}"
  plain = run_survey(findings, [rules], options)
  expect plain.stderr == "fluent: 2 findings are unhandled\n"
  expect run_survey(
    with_any_spaces(findings, edit rng),
    [with_any_spaces(rules, edit rng)],
    options,
  ) == plain
}

test "a sentence that has a closing mark gets no full stop" with scenarios {
  findings = """
    1 mast bent A
    2 boom bent A replace at="12 in."
    3 vang bent B at="12 in."
    """
  rules = """
    severity A advise "must be \{remedy} now!" judge "Do not sail!"
    severity B judge "Was the insurer told?"
    topic all "All"
    defect bent say "is bent [at \{at}]"
    remedy replace "replaced"
    part mast "mast"
    part boom "boom"
    part vang "vang"
    """
  stdout = """
    All
    ---

    The mast is bent. Do not sail! The boom is bent at 12 in., and must be replaced now! [A.1]

    The vang is bent at 12 in. Was the insurer told?

    Recommendations
    ---------------

    Severity A
    A.1 The boom is bent at 12 in., and must be replaced now!

    """
  expect run_survey(findings, [rules], "-r --width 0") == CommandResult { stdout }
}

test "a `say` or a remedy that can end in a closing mark is refused" with scenarios {
  rules = """
    severity A advise "must be \{remedy}"
    topic all "All"
    remedy replace "replaced"
    defect worn say "is worn"
    remedy clean "cleaned [by \{by}]"
    part pole "pole"
    """
  (right, wrong, line) =
    each((`"is worn"`, `"is worn. [See photo {photo}]"`, 4), (`{by}]`, `{by}!]`, 5))
  stderr = "fluent: r1:{line}: a defect's or a remedy's wording can't end in . ! or ?, "
    + "as its sentence may go on\n"
  expect run_survey("1 pole worn A replace", [rules.replace(right, wrong)], "--width 0")
    == CommandResult { exit_code: 2, stderr }
}

test "brackets that are left out leave no space beside a mark" with scenarios {
  findings = """
    1 mast bent A replace
    2 boom bent B replace at="the .5 m mark"
    3 vang worn B replace with=alloy
    """
  rules = """
    severity A advise "must be \{remedy}; do not sail until then"
    severity B advise "should be \{remedy}."
    topic all "All"
    defect bent say "is bent [at \{at}]"
    defect worn say "is worn ([\{degree}] scored [at \{at}] [by \{by}])"
    remedy replace "replaced [with \{with}]"
    part mast "mast"
    part boom "boom"
    part vang "vang"
    """
  stdout = """
    All
    ---

    The mast is bent, and must be replaced; do not sail until then. [A.1] The boom is bent at the .5 m mark, and should be replaced. [B.1] The vang is worn (scored), and should be replaced with alloy. [B.2]

    Recommendations
    ---------------

    Severity A
    A.1 The mast is bent, and must be replaced; do not sail until then.

    Severity B
    B.1 The boom is bent at the .5 m mark, and should be replaced.
    B.2 The vang is worn (scored), and should be replaced with alloy.

    """
  expect run_survey(findings, [rules], "-r --width 0") == CommandResult { stdout }
}
