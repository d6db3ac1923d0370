// Closing marks, and the spaces beside marks.
import server/scenarios { CommandResult }
import ../main { run_survey }

test "a sentence that has a closing mark gets no full stop" with scenarios {
  findings = """
    1 mast bent A
    2 boom bent A replace at="12 in."
    3 vang bent B at="12 in."
    """
  rules = """
    severity A advise "must be \{remedy} now!" judge "Do not sail!"
    severity B judge "Was the insurer told?"
    topic all "All"
    defect bent say "is bent [at \{at}]"
    remedy replace "replaced"
    part mast "mast"
    part boom "boom"
    part vang "vang"
    """
  stdout = """
    All
    ---

    The mast is bent. Do not sail! The boom is bent at 12 in., and must be replaced now! [A.1]

    The vang is bent at 12 in. Was the insurer told?

    Recommendations
    ---------------

    Severity A
    A.1 The boom is bent at 12 in., and must be replaced now!

    """
  expect run_survey(findings, [rules], "-r --width 0") == CommandResult { stdout }
}

test "a `say` or a remedy that can end in a closing mark is refused" with scenarios {
  rules = """
    severity A advise "must be \{remedy}"
    topic all "All"
    remedy replace "replaced"
    defect worn say "is worn"
    remedy clean "cleaned [by \{by}]"
    part pole "pole"
    """
  (right, wrong, line) =
    each((`"is worn"`, `"is worn. [See photo {photo}]"`, 4), (`{by}]`, `{by}!]`, 5))
  stderr = "fluent: r1:{line}: a defect's or a remedy's wording can't end in . ! or ?, "
    + "as its sentence may go on\n"
  expect run_survey("1 pole worn A replace", [rules.replace(right, wrong)], "--width 0")
    == CommandResult { exit_code: 2, stderr }
}

test "brackets that are left out leave no space beside a mark" with scenarios {
  findings = """
    1 mast bent A replace
    2 boom bent B replace at="the .5 m mark"
    3 vang worn B replace with=alloy
    """
  rules = """
    severity A advise "must be \{remedy}; do not sail until then"
    severity B advise "should be \{remedy}."
    topic all "All"
    defect bent say "is bent [at \{at}]"
    defect worn say "is worn ([\{degree}] scored [at \{at}] [by \{by}])"
    remedy replace "replaced [with \{with}]"
    part mast "mast"
    part boom "boom"
    part vang "vang"
    """
  stdout = """
    All
    ---

    The mast is bent, and must be replaced; do not sail until then. [A.1] The boom is bent at the .5 m mark, and should be replaced. [B.1] The vang is worn (scored), and should be replaced with alloy. [B.2]

    Recommendations
    ---------------

    Severity A
    A.1 The mast is bent, and must be replaced; do not sail until then.

    Severity B
    B.1 The boom is bent at the .5 m mark, and should be replaced.
    B.2 The vang is worn (scored), and should be replaced with alloy.

    """
  expect run_survey(findings, [rules], "-r --width 0") == CommandResult { stdout }
}

test "a decimal point keeps its space, and a comma loses it" with scenarios {
  findings = """
    1 mast worn A replace depth=".5 mm"
    2 boom bent A replace at="frame 3 , port"
    3 vang loose A replace
    4 pole bent B at=3
    """
  rules = """
    severity A advise "must be \{remedy}"
    topic all "All"
    remedy replace "replaced"
    severity B judge "see my note (urgent!)"
    defect worn say "is worn [\{degree}] \{depth} deep"
    defect bent say "is bent at \{at}"
    defect loose say "[(\{side})], too, is loose"
    part mast "mast"
    part boom "boom"
    part vang "vang"
    part pole "pole"
    """
  stdout = """
    All
    ---

    The mast is worn .5 mm deep, and must be replaced. The boom is bent at frame 3, port, and must be replaced. The vang, too, is loose, and must be replaced.

    The pole is bent at 3. See my note (urgent!).

    """
  expect run_survey(findings, [rules], "--width 0") == CommandResult { stdout }
}
