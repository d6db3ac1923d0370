import ./samples

// The report's list of jobs, from below its heading to the report's end.
fn list_of(more_rules: Str, lines: [Text], width: Size) -> Text {
  survey = samples.survey(more_rules, lines)
  text = survey.printed(width, survey.list())
  text.cut_text("Recommendations\n---------------\n\n").1 else panic("the list has a heading")
}

test "each severity that has jobs is listed under an unwrapped line" {
  more = `severity D heading "Whenever the owner likes" advise "may be {remedy}"`
  lines: List<Text> = [
    "boom bent D clean",
    "boom rusty B",
    "boom bent A clean",
    "boom cracked A replace",
  ]
  expect list_of(more, lines, 22) == """
    Severity A
    A.1 The boom is bent,
        and must be
        cleaned at once.
    A.2 The boom is
        cracked, and must
        be replaced at
        once.

    Whenever the owner likes
    D.1 The boom is bent,
        and may be
        cleaned.

    """
}

test "a job's indent is as wide as its own number is shown" {
  lines = List.filled_by(10, at => "boom bent 急 secure to={at}")
  text = list_of(`severity 急 advise "{needs|need} to be {remedy}"`, lines, 40)
  expect text.ends_with("""
    急.9 The boom is bent, and needs to be
         secured to 8.
    急.10 The boom is bent, and needs to be
          secured to 9.

    """)
}

test "a number stays with the first word, even if it leaves no room" {
  expect list_of("", ["boom bent C clean"], each(1, 3, 4, 5))
    == "Severity C\nC.1 The\n    boom\n    is\n    bent,\n    and\n    could\n    be\n    cleaned.\n"
}

test "a list with no jobs says so only if no finding is unhandled" {
  expect list_of("", [], 80) == "None.\n"
  expect list_of("", ["boom bent B"], 80) == "None.\n"
  expect list_of("", ["sail torn A replace"], 40) == """
    This list may be incomplete, as some
    findings are unhandled.

    Unhandled findings
    ------------------

    - Line 1: 1 sail torn A replace
      (unknown part "sail")

    """
}

test "a severity's name or heading can't act on a terminal" {
  more = "severity D\u{1b} heading \"Soon\t\u{7}\" advise \"may be \{remedy}\""
  expect list_of(more, ["boom bent D\u{1b} clean"], 0)
    == "Soon \u{fffd}\nD\u{fffd}.1 The boom is bent, and may be cleaned.\n"
}

test "a reference has each of its jobs once, with the lowest number first" {
  more = """
    part tiller "tiller"
    topic worn "Worn" when defect is not leaking and defect is not cracked
    topic other "Other"
    combine by part
    """
  earlier = List.filled_by(8, at => "mast bent A secure to={at}")
  lines = earlier + [
    "tiller bent A clean",
    "tiller leaking A replace",
    "tiller cracked A clean",
    "tiller cracked A replace",
  ]
  survey = samples.survey(more, lines)
  text = survey.printed(0, survey.list())
  expect text.contains("It must be replaced and cleaned at once. [A.9, A.10]\n")
}
