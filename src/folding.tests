import random
import ./samples

const remedies = """
  remedy renew "renewed [with \{with}]" covers service
  remedy service "serviced [by \{by}]" covers clean
  remedy paint "painted" covers clean
  """

// Shows each fold by the labels of the two findings.
fn folds_of(lines: [Text], more_rules: Str = remedies) -> Text {
  found = samples.rules_with(more_rules)
  labels = Map.of(samples.expressed(found, lines), finding => (work_of(finding), finding.label))
  fold(found.covering, labels.keys())
    .map((work, taker) => "{labels[work]} into {labels[taker]}")
    .join(", ")
}

test "work is folded into work that covers it, before or after, through any other remedy" {
  expect folds_of([]) == ""
  expect folds_of(["mast bent A clean", "mast bent A service"]) == "1 into 2"
  expect folds_of(["mast bent A renew", "mast bent A clean", "mast bent A replace"]) == "2 into 1"
}

test "work on another part, or of another severity, is left alone" {
  other = each("boom bent B renew", "mast bent A renew", "mast bent C renew")
  expect folds_of(["mast rusty B clean", other]) == ""
}

test "the first taker that isn't folded itself gets the work" {
  expect folds_of(["mast bent A clean", "mast bent A renew", "mast bent A paint"]) == "1 into 2"
  expect folds_of(["mast bent A clean", "mast bent A paint", "mast bent A renew"]) == "1 into 2"
  expect folds_of([
    "mast bent A service",
    "mast bent A clean",
    "mast bent A paint",
    "mast bent A renew",
  ]) == "1 into 4, 2 into 3"
}

test "a remedy that shows a detail is never folded, but can take in others" {
  detailed = "mast bent A service by={each("Jones", "2", "@boom")}"
  expect folds_of([detailed, "mast bent A renew", "mast bent A clean", "mast bent A service"])
    == "3 into 1, 4 into 2"
}

test "a detail of the defect doesn't keep its work from being folded" {
  expect folds_of(["mast bent A service degree=badly", "mast rusty A renew"]) == "1 into 2"
}

const remedy_count = 7

// Remedies are called r0, r1 and so on. Each only names ones that come before it in a random order.
fn any_covers(edit rng: random.Rng) -> List<List<Int>> {
  var order = List.filled_by(remedy_count, at => at)
  rng.shuffle(edit order)

  var named = List.filled(remedy_count, List<Int>())
  for at, remedy in order {
    for other in order[..at] {
      if rng.below(3) == 0 { named[remedy].push(other) }
    }
  }

  named
}

fn leads_to(named: [List<Int>], remedy: Int, other: Int) -> Bool {
  named[remedy].any(next => next == other or leads_to(named, next, other))
}

data Noted { part: Text, severity: Text, remedy: Int, detail: Text }

fn Noted.can_take(self, other: Noted, named: [List<Int>]) -> Bool {
  (@part, @severity) == (other.part, other.severity)
    and other.detail.is_empty()
    and leads_to(named, @remedy, other.remedy)
}

// The surveys in src/read_back.tests have too few remedies for long chains and many rivals.
test "folds match a plain model's, however the remedies cover each other" (seed: u64) {
  var rng = random.new(seed), rules = "", noted = List<Noted>()
  named = any_covers(edit rng)
  for remedy, others in named {
    list = others.map(other => "r{other}").join(", ")
    rules.add(
      "remedy r{remedy} \"done [by \{by}]\" {if list.is_empty() { "" } else { "covers" }} {list}\n"
    )
  }

  for _ in 0..rng.below(30) {
    _ = noted.push_unique(Noted {
      part: ["mast", "boom"][rng.below(2)],
      severity: ["A", "B"][rng.below(2)],
      remedy: rng.below(remedy_count),
      detail: ["", "", "", "by=Jones", "by=@hose"][rng.below(5)],
    })
  }

  var expected = List<Text>()
  for at, work in noted {
    taker = noted.find_where(other => {
      other.can_take(work, named) and not noted.any(third => third.can_take(other, named))
    })

    if taker is some(position) { expected.push("{at + 1} into {position + 1}") }
  }

  lines = noted.map(work => "{work.part} bent {work.severity} r{work.remedy} {work.detail}")
  expect folds_of(lines, rules) == expected.join(", ")
}
