// Prints generated surveys, and checks that a reader gets back the findings that went in.
import random
import ./boats { Noun, Thing }
import ./human_reader { Level, Reader, Reading }
import ./jottings
import ./layout
import ./recommendations
import ./report { Report }
import ./rule_reader { Source }
import ./rules { Rules }
import ./samples { Survey }

const house_rules = """
  severity A advise "must be \{remedy}"
  severity B advise "should be \{remedy} soon" judge "\{this|these} can wait"
  severity C advise "could be \{remedy}" judge "\{this is|these are} cosmetic"
  topic rig "Rig" when area is rig
  topic hull "Hull" when area is hull
  topic plumbing "Plumbing" when area is plumbing
  defect bent say "\{is|are} [\{degree}] bent [at \{where}]"
  defect rusty say "\{is|are} rusty"
  defect leaking
    say "weep\{s|}" when rate is slow
    say "leak\{s|}"
  defect damp
    say "\{is|are} sodden" when reading >= 30
    say "\{is|are} damp (reading \{reading})"
  defect chafing say "chafe\{s|} on \{on}"
  """

const remedies: List<(Text, Text)> = [
  ("replace", `replaced [with {with}]`),
  ("clean", "cleaned"),
  ("secure", `secured to {to}`),
]

// The first remedy of each pair covers the second.
table Covers     | pairs: List<(Text, Text)> {
  nothing        | []
  rivals         | [("replace", "clean"), ("secure", "clean")]
  secure_first   | [("secure", "replace"), ("replace", "clean")]
  secure_between | [("replace", "secure"), ("secure", "clean")]
  clean_first    | [("clean", "replace"), ("clean", "secure")]
}

fn Covers.rules(self) -> Text {
  var text = ""
  for (name, words) in remedies {
    covered = @pairs.filter(pair => pair.0 == name).map(pair => pair.1).join(", ")
    text.add(
      "remedy {name} \"{words}\" {if covered.is_empty() { "" } else { "covers" }} {covered}\n"
    )
  }

  text
}

fn Covers.has(self, remedy: Str, other: Str) -> Bool {
  @pairs.any(pair => pair.0 == remedy and (pair.1 == other or @has(pair.1, other)))
}

table Combine | rule: Str {
  part        | "combine by part"
  remedy      | "combine by remedy"
  defect      | "combine by defect"
  pairs       | "combine by remedy up to 2"
  noun        | "combine by noun, defect"
  area        | "combine by area"
  place       | "combine by where when severity is not A"
}

table Arrangement | rules: Str {
  as_noted        | ""
  by_part         | "order findings by part\norder topics by count"
  by_severity     | "order findings by severity, defect\nparagraphs by severity up to 3"
}

// With no seed, the boat is the sample one.
data Setting {
  boat_seed: u64?,
  combining: List<Combine>,
  arrangement: Arrangement,
  covers: Covers,
  width: u8,
}

type Degree = badly | slightly
type Rate = slow | fast
type Material = bronze | steel
type MeterReading = Int where 27 <= it <= 32

// The last two have a part's noun in the surveyor's own words.
type Spot = heel | frame(u8) | foot_of(Noun) | joint(Noun, Noun)

// A u8 picks one of the boat's parts. No wording has a place for rust's degree.
type Fault =
  | bent(Degree?, Spot?)
  | rusty(Degree?)
  | leaking(Rate?)
  | damp(MeterReading?)
  | chafing(on: u8)

type Cure = replace(Material?) | clean | secure(to: u8?)
data Noted { thing: u8, fault: Fault, level: Level, cure: Cure? }

fn id(boat: [Thing], thing: u8) -> Text { "p{Int(thing) % boat.size}" }

fn Spot.words(self) -> Text {
  match self {
    :heel => "its heel"
    :frame(number) => "frame {number}.5"
    :foot_of(noun) => "a {noun.name}'s foot"
    :joint(one, other) => "a {one.name}/{other.name} joint"
  }
}

// How a fault or a cure is jotted down, and what a reader should make of the report's words for it.
// It has no meaning if the rules can't express it.
data Wording { name: Text, details: Text = "", meaning: Text? }

fn bent(degree: Degree?, spot: Spot?) -> Wording {
  var details = "", meaning = "bent"
  if degree is some(how) {
    details.add("degree={how.name} ")
    meaning = "{how.name} bent"
  }

  if spot is some(place) {
    details.add("where=\"{place.words()}\"")
    meaning.add(" at {place.words()}")
  }

  Wording { name: "bent", details, meaning }
}

fn Fault.wording(self, boat: [Thing]) -> Wording {
  match self {
    :bent(degree, spot) => bent(degree, spot)
    :rusty(none) => Wording { name: "rusty", meaning: "rusty" }
    :rusty(some(degree)) => Wording {
      name: "rusty",
      details: "degree={degree.name}",
      meaning: none,
    }
    :leaking(none) => Wording { name: "leaking", meaning: "leak" }
    :leaking(some(:slow)) => Wording { name: "leaking", details: "rate=slow", meaning: "weep" }
    :leaking(some(:fast)) => Wording { name: "leaking", details: "rate=fast", meaning: none }
    :damp(none) => Wording { name: "damp", details: "reading=high", meaning: none }
    :damp(some(reading)) => Wording {
      name: "damp",
      details: "reading={reading}",
      meaning: if reading >= 30 { "sodden" } else { "damp (reading {reading})" },
    }
    :chafing(on) => Wording {
      name: "chafing",
      details: "on=@{id(boat, on)}",
      meaning: "chafe on {id(boat, on)}",
    }
  }
}

fn Cure.wording(self, boat: [Thing]) -> Wording {
  match self {
    :replace(none) => Wording { name: "replace", meaning: "replaced" }
    :replace(some(new)) => Wording {
      name: "replace",
      details: "with={new.name}",
      meaning: "replaced with {new.name}",
    }
    :clean => Wording { name: "clean", meaning: "cleaned" }
    :secure(none) => Wording { name: "secure", meaning: none }
    :secure(some(to)) => Wording {
      name: "secure",
      details: "to=@{id(boat, to)}",
      meaning: "secured to {id(boat, to)}",
    }
  }
}

// A finding's line, and what the report should say of it in a Reading's terms.
data Expected {
  part: Text,
  defect: Wording,
  remedy: Wording?,
  is_handled: Bool,
  level: Level,
  fault: Text,
  cure: Text?,
}

fn Expected.line(self) -> Text {
  details = "{@defect.details} {@remedy?.details else ""}"
  "{@part} {@defect.name} {@level.name.upper_ascii()} {@remedy?.name else ""} {details}"
}

fn Noted.expected(self, boat: [Thing]) -> Expected {
  (part, fault, cure) =
    (id(boat, @thing), @fault.wording(boat), @cure.map(each => each.wording(boat)))
  can_be_judged = if cure is some(given) { given.meaning is not none } else { @level is not :a }
  Expected {
    part,
    defect: fault,
    remedy: cure,
    is_handled: fault.meaning is not none and can_be_judged,
    level: @level,
    fault: "{part} {fault.meaning else ""}",
    cure: cure.map(each => "{part} {each.meaning else ""}"),
  }
}

// A paragraph, and where it is in the trace's words.
data Paragraph { place: Text, text: Text }

// What a reader finds in the body, and the lines that are listed as unhandled.
data Found { paragraphs: List<Paragraph>, readings: List<Reading>, unhandled: List<Int> }

fn read_report(boat: [Thing], text: Str, width: Int) -> Found {
  var reader = Reader(boat), paragraphs = List<Paragraph>(), unhandled = List<Int>()
  var heading = "", number = 0
  for block in text.split_text("\n\n") {
    rows = block.lines()
    if rows is [title, underline] and underline.starts_with("---") {
      reader.begin_section()
      heading = title
      number = 0
    } else if heading == "Unhandled findings" {
      for row in rows {
        rest = row.strip_prefix("- Line ") else continue
        unhandled.push(rest.cut(':').0.to_int() else panic("a line number comes next"))
      }
    } else if not rows.is_empty() {
      expect if width == 0 {
        rows.size == 1
      } else {
        rows.all(row => row.size <= width or not row.has(' '))
      }

      number += 1
      paragraphs.push(Paragraph { place: "{heading}, paragraph {number}", text: rows.join(" ") })
      reader.read_paragraph(rows.join(" "))
    }
  }

  Found { paragraphs, readings: reader.readings, unhandled }
}

fn check_findings(found: Found, notes: [Expected]) {
  var faults = List<(Text, Level)>(), cures = Set<(Text, Level)>(), unhandled = List<Int>()
  for index, note in notes {
    if not note.is_handled {
      unhandled.push(index + 1)
      continue
    }

    faults.push((note.fault, note.level))
    if note.cure is some(cure) { cures.add((cure, note.level)) }
  }

  var faults_read = List<(Text, Level)>(), cures_read = Set<(Text, Level)>()
  for reading in found.readings {
    level = reading.level else continue
    for fault in reading.faults { faults_read.push((fault, level)) }
    for cure in reading.cures { cures_read.add((cure, level)) }
  }

  expect found.unhandled == unhandled
  expect faults_read.size == faults.size and Set.of(faults_read) == Set.of(faults)
  expect cures_read == cures
}

// One clause of the printed trace.
data Link { level: Level?, labels: List<Int>, text: Text, mentions: List<Text> = [] }

data Trace { paragraphs: List<Paragraph>, links: List<Link> }

// Reads "states 1, 2: ..." or "judges 1, 2 as A: ...".
fn read_link(row: Str) -> Link {
  (role, some(text)) = row.cut_text(": ") else panic("a clause follows its role")
  (verb, some(rest)) = role.cut(' ') else panic("a role has labels")
  (labels, severity) = rest.cut_text(" as ")
  level = Level.from_name((severity else "").lower_ascii())
  expect verb == if level is none { "states" } else { "judges" }
  Link {
    level,
    labels: labels.split_text(", ").map(label => label.to_int() else panic("labels are numbers")),
    text,
  }
}

fn read_trace(text: Str) -> Trace {
  var paragraphs = List<Paragraph>(), links = List<Link>()
  for block in text.split_text("\n\n").list()[1..] {
    rows = block.lines()
    start = links.size
    for row in rows[1..] {
      if row.strip_prefix("      ") is some(mention) {
        links[links.size - 1].mentions.push(mention)
      } else {
        links.push(read_link(row.trim()))
      }
    }

    paragraphs.push(Paragraph {
      place: rows[0],
      text: links[start..].map(link => link.text).join(" "),
    })
  }

  Trace { paragraphs, links }
}

// The trace has the report's own words, and links each clause to just what the reader found in it.
fn check_trace(printed: Trace, found: Found, notes: [Expected]) {
  expect printed.paragraphs == found.paragraphs
  expect printed.links.size == found.readings.size

  var roles = List.filled(notes.size, List<Level?>())
  for at, link in printed.links {
    reading = found.readings[at]
    linked = link.labels.map(label => notes[label - 1])
    expect link.level == reading.level
    expect link.mentions.sorted() == reading.mentions.sorted()
    expect Set.of(linked.map(note => note.fault)) == reading.faults
    if link.level is not none {
      expect Set.of(linked.filter_map(note => note.cure)) == reading.cures
    }

    for label in link.labels { roles[label - 1].push(link.level) }
  }

  for index, note in notes {
    expect roles[index] == if note.is_handled { [none, note.level] } else { [] }
  }
}

// Where `order findings` puts a finding among those of its severity, before ties are broken.
fn Arrangement.rank(self, note: Expected) -> Int? {
  match self {
    :as_noted => 0
    :by_part => note.part.trim_prefix("p").to_int()
    :by_severity => ["bent", "rusty", "leaking", "damp", "chafing"].find(note.defect.name)
  }
}

data Work { part: Text, level: Level, remedy: Wording }

fn Work.can_take(self, other: Work, covers: Covers) -> Bool {
  @part == other.part
    and @level == other.level
    and covers.has(@remedy.name, other.remedy.name)
    and other.remedy.details.is_empty()
}

// A job as a plain model has it.
data Job { work: Work, count: Int, labels: List<Int> = [] }

fn Job.number(self) -> Text { "{@work.level.name.upper_ascii()}.{@count}" }

// Goes through the advice of a report that was printed without the list.
fn advised_work(body: Trace, notes: [Expected], arrangement: Arrangement) -> List<(Int, Work)> {
  var advised = List<(Int, Work)>()
  for link in body.links {
    level = link.level else continue
    for label in link.labels.sorted_by(
      each => (arrangement.rank(notes[each - 1]) else panic("it's declared"), each)
    ) {
      remedy = notes[label - 1].remedy else continue
      advised.push((label, Work { part: notes[label - 1].part, level, remedy }))
    }
  }

  advised
}

fn expected_jobs(body: Trace, notes: [Expected], setting: Setting) -> List<Job> {
  advised = advised_work(body, notes, setting.arrangement)
  works = advised.map(each => each.1)
  remaining = works.filter(work => not works.any(other => other.can_take(work, setting.covers)))

  var jobs = List<Job>()
  for (label, noted) in advised {
    work = remaining.first_where(other => other.can_take(noted, setting.covers)) else noted
    at = jobs.find_where(job => job.work == work) else jobs.size
    if at == jobs.size {
      jobs.push(Job { work, count: jobs.count(job => job.work.level == work.level) + 1 })
    }

    jobs[at].labels.push(label)
  }

  jobs.sorted_by(job => (Int(job.work.level), job.count))
}

fn with_reference(link: Link, jobs: [Job]) -> Link {
  cited = jobs.filter(job => job.labels.any(label => link.labels.has(label)))
  if link.level is none or cited.is_empty() { return link }
  Link { ..link, text: "{link.text} [{cited.map(job => job.number()).join(", ")}]" }
}

// The trace of a report of just this job's findings, each with its remedy, under rules that make
// them one passage.
fn told_alone(job: Job, notes: [Expected], merging: Rules) -> Trace {
  lines = job.labels.sorted().map(label => {
    note = Expected { ..notes[label - 1], remedy: job.work.remedy }
    "{label} {note.line()}"
  })

  alone = report.compose(merging, jottings.in_lines(lines))
  read_trace(layout.trace_text(merging, alone, none))
}

fn words_in(text: Str) -> List<Text> { text.words().map(word => copy word) }

// The list is what the model says, and the rest is the plain report with its references.
fn check_list(rules: Rules, merging: Rules, composed: Report, notes: [Expected], setting: Setting) {
  plain = layout.report_text(rules, composed, none, setting.width)
  body = read_trace(layout.trace_text(rules, composed, none))
  jobs = expected_jobs(body, notes, setting)

  var links = body.links.map(link => with_reference(link, jobs))
  var places = body.paragraphs.map(paragraph => paragraph.place), listed = ""
  if notes.any(note => not note.is_handled) {
    listed = "This list may be incomplete, as some findings are unhandled."
  } else if jobs.is_empty() {
    listed = "None."
  }

  for job in jobs {
    alone = told_alone(job, notes, merging)
    [paragraph] = alone.paragraphs else panic("a passage is one paragraph")
    if job.count == 1 { listed.add(" Severity {job.work.level.name.upper_ascii()}") }
    listed.add(" {job.number()} {paragraph.text}")
    places.push("Recommendation {job.number()}")
    links.extend(alone.links)
  }

  list = recommendations.recommend(rules, composed)
  traced = read_trace(layout.trace_text(rules, composed, list))
  expect traced.links == links
  expect traced.paragraphs.map(paragraph => paragraph.place) == places

  printed = layout.report_text(rules, composed, list, setting.width)
  (cited, some(rest)) =
    printed.cut_text("Recommendations\n---------------\n") else panic("there's a list")
  (list_text, unhandled) = rest.cut_text("Unhandled findings\n")
  (plain_body, plain_unhandled) = plain.cut_text("Unhandled findings\n")
  expect words_in(list_text) == words_in(listed) and unhandled == plain_unhandled
  expect words_in(cited).filter(word => not word.starts_with("[") and not is_number(word))
    == words_in(plain_body)

  // Each reference is printed where the trace has it.
  paragraphs =
    cited.split_text("\n\n").filter(block => not block.is_empty() and not block.contains("\n---"))
  expect paragraphs.map(block => block.replace("\n", " "))
    == traced.paragraphs[..body.paragraphs.size].map(each => each.text)

  // A row is too long only if it has one word, besides any number.
  for row in "{cited}{list_text}".lines() {
    if setting.width == 0 or row.size <= setting.width or row.starts_with("Severity ") { continue }
    words = words_in(row)
    expect words.size == 1 or (words.size == 2 and jobs.any(job => job.number() == words[0]))
  }
}

fn is_number(word: Str) -> Bool { ["A.", "B.", "C."].any(start => word.starts_with(start)) }

fn rules_for(boat: [Thing], setting: Setting, first_rules: Str) -> Rules {
  rule_reader.read_rules([
    Source { file: "first", text: first_rules },
    Source { file: "house", text: house_rules },
    Source { file: "remedies", text: setting.covers.rules() },
    Source { file: "boat", text: boats.rules_for(boat) },
    Source { file: "order", text: setting.arrangement.rules },
  ])
}

fn printed_plainly(rules: Rules, composed: Report, width: Size) -> Text {
  layout.report_text(rules, composed, none, width) + layout.trace_text(rules, composed, none)
}

fn check_reads_back(generated: [Noted], setting: Setting) {
  boat = setting.boat_seed.map(seed => boats.generate(seed)) else boats.sample
  combining = setting.combining.map(each => each.rule).join("\n")
  rules = rules_for(boat, setting, combining)

  // A repeat may be merged with the original or not, so the words alone can't count it.
  var seen = Set<(Text, Level)>()
  notes = generated
    .map(noted => noted.expected(boat))
    .filter(note => not note.is_handled or seen.add((note.fault, note.level)))

  lines = notes.map(note => note.line())
  composed = Survey(rules, lines).report
  found = read_report(boat, layout.report_text(rules, composed, none, setting.width), setting.width)
  check_findings(found, notes)
  check_trace(read_trace(layout.trace_text(rules, composed, none)), found, notes)

  // Without the list, `covers` changes neither the report nor the trace.
  uncovered = rules_for(boat, Setting { ..setting, covers: :nothing }, combining)
  expect printed_plainly(uncovered, Survey(uncovered, lines).report, setting.width)
    == printed_plainly(rules, composed, setting.width)

  merging = rules_for(boat, setting, "topic all \"All\"\ncombine by severity")
  check_list(rules, merging, composed, notes, setting)
}

test "a reader gets back the findings that went in" (notes: List<Noted>, setting: Setting) {
  set_time_limit(120s)
  check_reads_back(notes, setting)
}

fn any_thing(edit rng: random.Rng) -> u8 { u8(rng.below(256)) }

fn one_of<T: Copy>(edit rng: random.Rng, choices: [T]) -> T { choices[rng.below(choices.size)] }

fn one_or_none<T: Copy>(edit rng: random.Rng, choices: [T]) -> T? {
  if rng.below(2) == 0 { one_of(edit rng, choices) } else { none }
}

fn any_fault(edit rng: random.Rng) -> Fault {
  (noun, other) = (one_of(edit rng, Noun.all), one_of(edit rng, Noun.all))
  spots: List<Spot> = [:heel, :frame(u8(rng.below(3))), :foot_of(noun), :joint(noun, other)]
  faults: List<Fault> = [
    :bent(none, none),
    :bent(one_or_none(edit rng, Degree.all), one_or_none(edit rng, spots)),
    :bent(none, one_of(edit rng, spots)),
    :rusty(none),
    :rusty(one_or_none(edit rng, Degree.all)),
    :leaking(one_or_none(edit rng, Rate.all)),
    :damp(MeterReading.of(26 + rng.below(7))),
    :chafing(any_thing(edit rng)),
  ]

  one_of(edit rng, faults)
}

fn any_noted(edit rng: random.Rng) -> Noted {
  cures: List<Cure?> = [
    none,
    none,
    :clean,
    :clean,
    :replace(none),
    :replace(one_of(edit rng, Material.all)),
    :secure(any_thing(edit rng)),
    :secure(one_or_none(edit rng, [any_thing(edit rng)])),
  ]

  Noted {
    thing: any_thing(edit rng),
    fault: any_fault(edit rng),
    level: one_of(edit rng, Level.all),
    cure: one_of(edit rng, cures),
  }
}

// Generated lists are short, and it takes a crowded section to put the names under pressure.
test "a reader gets back a crowded survey" (seed: u64, setting: Setting) {
  set_time_limit(120s)
  var rng = random.new(seed), notes = List<Noted>()
  for _ in 0..5 + rng.below(75) { notes.push(any_noted(edit rng)) }
  check_reads_back(notes, setting)
}
