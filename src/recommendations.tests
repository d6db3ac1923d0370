import ./samples

// Shows each job by its number and its findings' labels.
fn jobs_of(more_rules: Str, lines: [Text]) -> Text {
  survey = samples.survey(more_rules, lines)
  survey.list().jobs
    .map(job => {
      labels = job.findings.map(finding => finding.label).sorted().join("+")
      "{survey.rules.severities[job.number.severity].name}.{job.number.count}: {labels}"
    })
    .join(", ")
}

test "findings share a job if they have the same part, severity and remedy" {
  lines: List<Text> = [
    "mast bent A replace",
    "mast rusty A replace",
    "mast cracked A clean",
    "boom bent A replace",
    "mast leaking B replace",
  ]
  expect jobs_of(each("", "combine by part"), lines) == "A.1: 1+2, A.2: 3, A.3: 4, B.1: 5"
}

test "a job can gather findings from several topics" {
  more = """
    part tiller "tiller"
    topic rust "Rust" when defect is rusty
    topic other "Other"
    """
  lines: List<Text> = ["tiller bent A clean", "tiller bent A replace", "tiller rusty A replace"]
  expect jobs_of(more, lines) == "A.1: 2+3, A.2: 1"
}

test "only the details that a remedy shows keep its jobs apart" {
  lines: List<Text> = [
    "hose bent B secure to=@mast",
    "hose rusty B secure to=mast",
    `hose leaking B secure to="mast"`,
    "hose bent B secure degree=badly",
    "hose cracked B secure",
    "hose cracked B secure to=Mast",
  ]
  expect jobs_of("", lines) == "B.1: 1, B.2: 2+3, B.3: 4+5, B.4: 6"

  // The remedy has a place for `where`, but leaves it out unless there's a `size` too.
  patch = `remedy patch "patched [with {size} of cloth at {where}]"`
  expect jobs_of(patch, ["boom bent B patch where=top", "boom bent B patch where=foot"])
    == "B.1: 1+2"
}

test "remedies or details that only read alike make separate jobs" {
  more = """
    combine by part
    remedy renew "replaced"
    remedy fit "refitted [by \{who}] [by \{date}]"
    """
  expect jobs_of(more, ["mast bent A replace", "mast rusty A renew"]) == "A.1: 1, A.2: 2"
  expect jobs_of(more, ["mast bent A fit who=April", "mast rusty A fit date=April"])
    == "A.1: 1, A.2: 2"
}

test "a finding that's unhandled, or has no remedy, makes no job" {
  expect jobs_of("", []) == ""
  expect jobs_of("", ["mast bent B", "sail bent B clean", "mast rusty B clean size=2"]) == ""
}

test "the worst severity is first, and its jobs are counted as the body advises on them" {
  lines: List<Text> = [
    "hose bent C clean",
    "rudder bent A replace",
    "boom bent C clean",
    "mast bent A clean",
  ]
  expect jobs_of("", lines) == "A.1: 4, A.2: 2, C.1: 3, C.2: 1"
  expect jobs_of("order topics first plumbing, hull", lines) == "A.1: 2, A.2: 4, C.1: 1, C.2: 3"

  // One sentence states all three, and the next advises on the first and the third.
  bent: List<Text> = ["mast bent A replace", "boom bent A clean", "port-plate bent A replace"]
  expect jobs_of("combine by defect", bent) == "A.1: 1, A.2: 3, A.3: 2"
}

test "jobs that are new in one sentence go as `order findings` says" {
  lines: List<Text> = [
    "boom bent A clean",
    "mast bent A clean",
    "boom rusty A replace",
    "mast rusty A replace",
  ]
  expect jobs_of("combine by area", lines) == "A.1: 1, A.2: 2, A.3: 3, A.4: 4"
  expect jobs_of("combine by area\norder findings by part", lines)
    == "A.1: 2, A.2: 4, A.3: 1, A.4: 3"
  expect jobs_of("combine by area\norder findings by remedy, part", lines)
    == "A.1: 4, A.2: 3, A.3: 2, A.4: 1"
}

fn wordings_of(more_rules: Str, lines: [Text]) -> List<Text> {
  samples.survey(more_rules, lines).list().jobs.map(job => samples.paragraph_text(job.paragraph))
}

test "a job is its own context for short names, pronouns and \"also\"" {
  lines: List<Text> = ["inlet rusty A clean", "inlet bent A replace", "inlet leaking A replace"]
  expect wordings_of("", lines + ["drain rusty A secure to=@inlet"]) == [
    "The bronze inlet seacock is rusty, and must be cleaned at once.",
    "The bronze inlet seacock is bent and leaks. It must be replaced at once.",
    "The drain seacock under the sink is rusty, "
      + "and must be secured to the bronze inlet seacock at once.",
  ]

  // The body has to say "the inlet seacock" by then.
  expect wordings_of("", ["drain bent C", "inlet chafing A clean on=@hose", "inlet bent A clean"])
    == [
      "The bronze inlet seacock is bent and chafes on the inlet hose. The seacock must be cleaned at once.",
    ]
}

test "every job has its severity's first advice" {
  more = `severity D advise "may be {remedy}" advise "might be {remedy}"`
  expect wordings_of(more, ["mast bent D clean", "boom bent D clean"])
    == ["The main mast is bent, and may be cleaned.", "The boom is bent, and may be cleaned."]
}

test "a job's defects go as `order findings` says, whatever their topics and however many" {
  more = """
    part tiller "tiller"
    topic rust "Rust" when defect is rusty
    topic other "Other"
    combine by part up to 2
    """
  lines: List<Text> = ["tiller cracked B clean", "tiller rusty B clean", "tiller bent B clean"]
  expect wordings_of(more, lines)
    == ["The tiller is cracked, rusty and bent, and should be cleaned soon."]
  expect wordings_of("{more}\norder findings by defect", lines)
    == ["The tiller is bent, cracked and rusty, and should be cleaned soon."]
}

const renew = `remedy renew "renewed [with {with}]" covers clean, secure`

test "a job is counted where the body first advises on any of its findings" {
  lines: List<Text> = [
    "mast bent A clean",
    "boom bent A clean",
    "mast rusty A replace",
    "mast cracked A renew",
  ]
  expect jobs_of(renew, lines) == "A.1: 1+4, A.2: 2, A.3: 3"
}

test "of two takers, the first is the one that the body advises on first, and not the first noted" {
  more = """
    {renew}
    part tiller "tiller"
    topic rust "Rust" when defect is rusty
    topic other "Other"
    """
  lines: List<Text> = [
    "tiller bent A renew",
    "tiller rusty A renew with=oak",
    "tiller cracked A clean",
  ]
  expect jobs_of(more, lines) == "A.1: 2+3, A.2: 1"
}

test "a job that takes in others keeps their defects' details, and advises just its own remedy" {
  lines: List<Text> = [
    "mast bent A clean where=@boom",
    "mast rusty A secure",
    "mast rusty A renew with=oak",
  ]
  expect wordings_of(renew, lines) == [
    "The main mast is rusty and is bent at the boom. The mast must be renewed with oak at once.",
  ]
}

test "a job isn't folded into one of another severity" {
  expect wordings_of(renew, ["mast rusty A clean", "mast bent B renew", "mast cracked C clean"])
    == [
      "The main mast is rusty, and must be cleaned at once.",
      "The main mast is bent, and should be renewed soon.",
      "The main mast is cracked, and could be cleaned.",
    ]
}
