// Prints generated surveys, and checks that a reader gets back the findings that went in.
import random
import ./boats { Thing }
import ./human_reader { Level, Reader, Reading }
import ./layout
import ./report
import ./rule_reader { Source }
import ./samples

const house_rules = """
  severity A advise "must be \{remedy}"
  severity B advise "should be \{remedy} soon" judge "\{this|these} can wait"
  severity C advise "could be \{remedy}" judge "\{this is|these are} cosmetic"
  topic rig "Rig" when area is rig
  topic hull "Hull" when area is hull
  topic plumbing "Plumbing" when area is plumbing
  defect bent say "\{is|are} bent"
  defect rusty say "\{is|are} rusty"
  defect leaking say "leak\{s|}"
  defect chafing say "chafe\{s|} on \{on}"
  remedy replace "replaced"
  remedy clean "cleaned"
  """

table Combine | rule: Str {
  part        | "combine by part"
  remedy      | "combine by remedy"
  defect      | "combine by defect"
  pairs       | "combine by remedy up to 2"
  noun        | "combine by noun, defect"
  area        | "combine by area"
}

table Arrangement | rules: Str {
  as_noted        | ""
  by_part         | "order findings by part\norder topics by count"
  by_severity     | "order findings by severity, defect\nparagraphs by severity up to 3"
}

// With no seed, the boat is the sample one.
data Setting { boat_seed: u64?, combining: List<Combine>, arrangement: Arrangement }

// A u8 picks one of the boat's parts.
type Fault = bent | rusty | leaking | chafing(on: u8)
type Cure = replace | clean
data Noted { thing: u8, fault: Fault, level: Level, cure: Cure? }

fn id(boat: [Thing], thing: u8) -> Text { "p{Int(thing) % boat.size}" }

// How a fault or a cure is jotted down, and what a reader should make of the report's words for it.
data Wording { name: Text, details: Text = "", meaning: Text }

fn Fault.wording(self, boat: [Thing]) -> Wording {
  match self {
    :bent => Wording { name: "bent", meaning: "bent" }
    :rusty => Wording { name: "rusty", meaning: "rusty" }
    :leaking => Wording { name: "leaking", meaning: "leak" }
    :chafing(on) => Wording {
      name: "chafing",
      details: "on=@{id(boat, on)}",
      meaning: "chafe on {id(boat, on)}",
    }
  }
}

fn Cure.wording(self) -> Wording {
  match self {
    :replace => Wording { name: "replace", meaning: "replaced" }
    :clean => Wording { name: "clean", meaning: "cleaned" }
  }
}

// A finding's line, and what the report should say of it in a Reading's terms.
data Expected { line: Text, is_handled: Bool, level: Level, fault: Text, cure: Text? }

fn Noted.expected(self, boat: [Thing]) -> Expected {
  (part, fault, cure) = (id(boat, @thing), @fault.wording(boat), @cure.map(each => each.wording()))
  details = "{fault.details} {cure?.details else ""}"
  Expected {
    line: "{part} {fault.name} {@level.name.upper_ascii()} {cure?.name else ""} {details}",
    is_handled: @level is not :a or cure is not none,
    level: @level,
    fault: "{part} {fault.meaning}",
    cure: cure.map(each => "{part} {each.meaning}"),
  }
}

// What a reader finds in the body, and the lines that are listed as unhandled.
data Found { readings: List<Reading>, unhandled: List<Int> }

fn read_report(boat: [Thing], text: Str) -> Found {
  var reader = Reader(boat), unhandled = List<Int>()
  for line in text.lines() {
    if line.starts_with("---") {
      reader.begin_section()
    } else if line.strip_prefix("- Line ") is some(rest) {
      unhandled.push(rest.cut(':').0.to_int() else panic("a line number comes next"))
    } else if line.ends_with(".") {
      reader.read_paragraph(line)
    }
  }

  Found { readings: reader.readings, unhandled }
}

fn check_findings(found: Found, notes: [Expected]) {
  var faults = List<(Text, Level)>(), cures = Set<(Text, Level)>(), unhandled = List<Int>()
  for index, note in notes {
    if not note.is_handled {
      unhandled.push(index + 1)
      continue
    }

    faults.push((note.fault, note.level))
    if note.cure is some(cure) { cures.add((cure, note.level)) }
  }

  var faults_read = List<(Text, Level)>(), cures_read = Set<(Text, Level)>()
  for reading in found.readings {
    level = reading.level else continue
    for fault in reading.faults { faults_read.push((fault, level)) }
    for cure in reading.cures { cures_read.add((cure, level)) }
  }

  expect found.unhandled == unhandled
  expect faults_read.size == faults.size and Set.of(faults_read) == Set.of(faults)
  expect cures_read == cures
}

// The trace's links are what the reader found.
fn check_links(composed: report.Report, found: Found, notes: [Expected]) {
  written = composed.sections.flat_map(section => section.paragraphs.flat_map(each => each))
  expect written.size == found.readings.size
  for index, note in notes {
    var roles = List<Level?>()
    for at, reading in found.readings {
      if not written[at].clause.findings.any(each => each.label == "{index + 1}") { continue }
      expect reading.faults.has(note.fault)
      roles.push(reading.level)
    }

    expect roles == if note.is_handled { [none, note.level] } else { [] }
  }
}

fn check_reads_back(generated: [Noted], setting: Setting) {
  boat = setting.boat_seed.map(seed => boats.generate(seed)) else boats.sample
  rules = rule_reader.read_rules([
    Source { file: "house", text: house_rules },
    Source { file: "boat", text: boats.rules_for(boat) },
    Source { file: "order", text: setting.arrangement.rules },
    Source { file: "combine", text: setting.combining.map(each => each.rule).join("\n") },
  ])

  // A repeat may be merged with the original or not, so the words alone can't count it.
  var seen = Set<(Text, Level)>()
  notes =
    generated.map(noted => noted.expected(boat)).filter(note => seen.add((note.fault, note.level)))

  composed = report.compose(rules, samples.jot(notes.map(note => note.line[..])))
  found = read_report(boat, layout.report_text(composed, 0))
  check_findings(found, notes)
  check_links(composed, found, notes)
}

test "a reader gets back the findings that went in" (notes: List<Noted>, setting: Setting) {
  set_time_limit(120s)
  check_reads_back(notes, setting)
}

fn any_thing(edit rng: random.Rng) -> u8 { u8(rng.below(256)) }

fn any_noted(edit rng: random.Rng) -> Noted {
  faults: List<Fault> = [:bent, :rusty, :leaking, :chafing(any_thing(edit rng))]
  Noted {
    thing: any_thing(edit rng),
    fault: faults[rng.below(faults.size)],
    level: Level.all[rng.below(Level.all.size)],
    cure: Cure.all.get(rng.below(Cure.all.size + 1)),
  }
}

// Generated lists are short, and it takes a crowded section to put the names under pressure.
test "a reader gets back a crowded survey" (seed: u64, setting: Setting) {
  set_time_limit(120s)
  var rng = random.new(seed), notes = List<Noted>()
  for _ in 0..5 + rng.below(75) { notes.push(any_noted(edit rng)) }
  check_reads_back(notes, setting)
}
