import ./findings
import ./samples

const remedies = """
  remedy renew "renewed [with \{with}]" covers service
  remedy service "serviced [by \{by}]" covers clean
  remedy paint "painted" covers clean
  """

// Shows each fold by the labels of the two findings.
fn folds_of(lines: [Str]) -> Text {
  found = samples.rules_with(remedies)
  triage = findings.triage(found, samples.jot(lines))
  expect triage.unhandled.is_empty()

  labels = Map.of(triage.findings, finding => (work_of(finding), finding.label))
  fold(found.covering, labels.keys())
    .map((work, taker) => "{labels[work]} into {labels[taker]}")
    .join(", ")
}

test "work is folded into work that covers it, before or after, through any other remedy" {
  expect folds_of([]) == ""
  expect folds_of(["mast bent A clean", "mast bent A service"]) == "1 into 2"
  expect folds_of(["mast bent A renew", "mast bent A clean", "mast bent A replace"]) == "2 into 1"
}

test "work on another part, or of another severity, is left alone" {
  other = each("boom bent B renew", "mast bent A renew", "mast bent C renew")
  expect folds_of(["mast rusty B clean", other]) == ""
}

test "the first taker that isn't folded itself gets the work" {
  expect folds_of(["mast bent A clean", "mast bent A renew", "mast bent A paint"]) == "1 into 2"
  expect folds_of(["mast bent A clean", "mast bent A paint", "mast bent A renew"]) == "1 into 2"
  expect folds_of([
    "mast bent A service",
    "mast bent A clean",
    "mast bent A paint",
    "mast bent A renew",
  ]) == "1 into 4, 2 into 3"
}

test "a remedy that shows a detail is never folded, but can take in others" {
  detailed = "mast bent A service by={each("Jones", "2", "@boom")}"
  expect folds_of([detailed, "mast bent A renew", "mast bent A clean", "mast bent A service"])
    == "3 into 1, 4 into 2"
}

test "a detail of the defect doesn't keep its work from being folded" {
  expect folds_of(["mast bent A service degree=badly", "mast rusty A renew"]) == "1 into 2"
}
