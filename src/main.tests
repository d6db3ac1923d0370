// These tests run the real main on a simulated machine. They're about its files, options and exit
// codes. Whole surveys are in src/cases, which has a file for each subject.
import server/scenarios { CommandResult, run_command, start_command, write_file }

// Runs the command on a machine that has just these files. The rule files are r1, r2 and so on.
pub fn run_survey(findings: Str, rule_files: [Str], options: Str = "") -> CommandResult {
  var outcome = CommandResult {}
  scenarios.run(main, autostart: false, () => {
    var names = "f"
    write_file("f", findings)
    for at, rules in rule_files {
      write_file("r{at + 1}", rules)
      names.add(" r{at + 1}")
    }

    outcome = run_command("{names} {options}")
  })

  outcome
}

const house = """
  severity A advise "must be \{remedy} at once" advise "\{has|have} to be \{remedy} now"
  severity C judge "\{this is|these are} cosmetic"
  topic hull "Hull" when area is hull
  topic rig "Rig" when area is rig
  defect bent say "\{is|are} bent [at \{where}]"
  defect rusty say "\{is|are} rusty"
  remedy replace "replaced"
  """

const boat = """
  title "Kittiwake"
  part mast "mast" in rig
  part boom "boom" in rig
  part bolts "keel bolts" in hull plural
  """

const notes = """
  1 mast bent A replace where="the heel"  # photo 3
  2 boom bent C
  3 bolts rusty A replace
  """

const expected = """
  Kittiwake
  =========

  Hull
  ----

  The keel bolts are rusty, and must be replaced at once.

  Rig
  ---

  The mast is bent at the heel, and has to be replaced now.

  The boom is bent. This is cosmetic.

  """

fn with_sample_files(scene: fn()) {
  files = [("house", house), ("boat", boat), ("notes", notes)]
  scenarios.run(main, autostart: false, files: files.map(x => (x.0, x.1.bytes)), scene)
}

test "findings from a file or standard input become a report" with scenarios {
  with_sample_files(() => {
    expect run_command("notes house boat") == CommandResult { stdout: expected }
    expect run_command("- house boat", input: notes) == CommandResult { stdout: expected }
    expect run_command("- house", input: "") == CommandResult {}
    expect run_command("notes house boat --width 0").stdout.contains("This is cosmetic.\n")
    expect run_command("notes house boat -w 20").stdout.contains("\nThe keel bolts are\nrusty,")
  })
}

const expected_trace = """
  Trace
  -----

  Rig, paragraph 1
    states 1, 2: The mast and the boom are bent,
        mast in full, as it's new to the section
        boom in full, as it's new to the section
    judges 1, 2 as A: and must be replaced at once.
    states 3: The boom is rusty,
        boom in full, as no shorter name is clear
    judges 3 as A: and has to be replaced now.
    states 4: It is also worn,
        boom by a pronoun
    judges 4 as A: and must be replaced at once.

  Rig, paragraph 2
    states 5: The boom is bent at the spinnaker pole.
        boom in full, as no shorter name is clear
        pole in full, as it's new to the section
    judges 5 as C: This is cosmetic.
    states 6: The pole is rusty.
        pole by the short name "pole"
    judges 6 as C: This is cosmetic.

  """

test "the trace follows the report, and links each clause to its findings" with scenarios {
  with_sample_files(() => {
    more = """
      combine by defect
      defect worn say "\{is|are} worn"
      part pole "spinnaker pole" in rig short "pole"
      """
    write_file("more", more)
    input = """
      1 mast bent A replace
      2 boom bent A replace
      3 boom rusty A replace
      4 boom worn A replace
      5 boom bent C where=@pole
      6 pole rusty C
      """
    plain = run_command("- house boat more", input: input).stdout
    expect run_command("- house boat more --trace", input: input)
      == CommandResult { stdout: "{plain}\n{expected_trace}" }
  })
}

test "unhandled findings are listed after the body, and the exit code is 1" with scenarios {
  with_sample_files(() => {
    expect run_command("- house boat", input: "{notes}\n4 sail\ttorn\u{1b} A") == CommandResult {
      exit_code: 1,
      stdout: expected
        + "\nUnhandled findings\n------------------\n\n"
        + "- Line 4: 4 sail torn\u{fffd} A\n  (unknown part \"sail\")\n",
      stderr: "fluent: 1 finding is unhandled\n",
    }
  })
}

test "a finding after a comment and a word processor's line break is reported" with scenarios {
  with_sample_files(() => {
    expect run_command("- house boat", input: "# Aloft\u{2028}{notes}")
      == CommandResult { stdout: expected }
  })
}

test "bad rules, files or arguments give no report, and the exit code is 2" with scenarios {
  with_sample_files(() => {
    write_file("latin", [0xe9])
    expect run_command("notes house house") == CommandResult {
      exit_code: 2,
      stderr: "fluent: house:1: severity A was already given at house:1\n",
    }

    expect run_command("x house")
      == CommandResult { exit_code: 2, stderr: "fluent: x: no such file or folder\n" }
    expect run_command(each("latin house", "notes", "notes house -w -1")).exit_code == 2
  })
}

test "a reader that goes away ends the tool with 141" with scenarios {
  with_sample_files(() => {
    process = start_command("notes house boat")
    process.close_output()
    expect process.wait_for_exit(1m) == 141
  })
}
