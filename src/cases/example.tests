// The surveys in examples/.
import server/scenarios { CommandResult }
import ../main { run_survey }

pub const example_findings: Str = embed "../../examples/kittiwake.findings"
pub const example_house: Str = embed "../../examples/house.rules"
pub const example_boat: Str = embed "../../examples/kittiwake.rules"
const example_report: Str = embed "../../examples/kittiwake.txt"

test "the example's eighty findings give the report that's kept beside them" with scenarios {
  expect run_survey(example_findings, [example_house, example_boat])
    == CommandResult { stdout: example_report }
}

test "the example has 64 jobs, and citing them changes none of its words" with scenarios {
  rules = [example_house, example_boat]
  printed = run_survey(example_findings, rules, "--width 0 -r").stdout
  (body, some(list)) = printed.cut_text("\nRecommendations\n") else panic("there's a list")
  uncited = body.split_text(" [").map(piece => copy (piece.cut(']').1 else piece)).join("")
  expect uncited == run_survey(example_findings, rules, "--width 0").stdout
  expect list.lines().count(row => row.get(1) == '.') == 64
}

test "the example's replace covers repair, service, clean and polish" with scenarios {
  findings = "1 gland worn C {each("repair", "service", "clean", "polish")}\n2 gland bent C replace"
  expect run_survey(findings, [example_house, example_boat], "-r -w 0").stdout.ends_with(
    "maintenance\nC.1 The stern gland is worn and bent, and can be replaced at the next lay-up.\n"
  )
}

const readme: Str = embed "../../README.md"
const small_findings: Str = embed "../../examples/small.findings"
const small_rules: Str = embed "../../examples/small.rules"

test "README.md shows the small example's files, and what they print" with scenarios {
  printed = run_survey(small_findings, [small_rules], each("--trace", "-r")).stdout
  for text in [small_rules, small_findings, printed[..]] {
    expect readme.contains("```\n{text}```\n")
  }
}
