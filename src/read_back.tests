// Prints generated surveys, and checks that a reader gets back the findings that went in.
import random
import ./boats { Noun, Thing }
import ./human_reader { Level, Reader, Reading }
import ./layout
import ./report
import ./rule_reader { Source }
import ./samples

const house_rules = """
  severity A advise "must be \{remedy}"
  severity B advise "should be \{remedy} soon" judge "\{this|these} can wait"
  severity C advise "could be \{remedy}" judge "\{this is|these are} cosmetic"
  topic rig "Rig" when area is rig
  topic hull "Hull" when area is hull
  topic plumbing "Plumbing" when area is plumbing
  defect bent say "\{is|are} [\{degree}] bent [at \{where}]"
  defect rusty say "\{is|are} rusty"
  defect leaking
    say "weep\{s|}" when rate is slow
    say "leak\{s|}"
  defect damp
    say "\{is|are} sodden" when reading >= 30
    say "\{is|are} damp (reading \{reading})"
  defect chafing say "chafe\{s|} on \{on}"
  remedy replace "replaced [with \{with}]"
  remedy clean "cleaned"
  remedy secure "secured to \{to}"
  """

table Combine | rule: Str {
  part        | "combine by part"
  remedy      | "combine by remedy"
  defect      | "combine by defect"
  pairs       | "combine by remedy up to 2"
  noun        | "combine by noun, defect"
  area        | "combine by area"
  place       | "combine by where when severity is not A"
}

table Arrangement | rules: Str {
  as_noted        | ""
  by_part         | "order findings by part\norder topics by count"
  by_severity     | "order findings by severity, defect\nparagraphs by severity up to 3"
}

// With no seed, the boat is the sample one.
data Setting { boat_seed: u64?, combining: List<Combine>, arrangement: Arrangement }

type Degree = badly | slightly
type Rate = slow | fast
type Material = bronze | steel
type MeterReading = Int where 27 <= it <= 32

// The last two have a part's noun in the surveyor's own words.
type Spot = heel | frame(u8) | foot_of(Noun) | joint(Noun, Noun)

// A u8 picks one of the boat's parts. No wording has a place for rust's degree.
type Fault =
  | bent(Degree?, Spot?)
  | rusty(Degree?)
  | leaking(Rate?)
  | damp(MeterReading?)
  | chafing(on: u8)

type Cure = replace(Material?) | clean | secure(to: u8?)
data Noted { thing: u8, fault: Fault, level: Level, cure: Cure? }

fn id(boat: [Thing], thing: u8) -> Text { "p{Int(thing) % boat.size}" }

fn Spot.words(self) -> Text {
  match self {
    :heel => "its heel"
    :frame(number) => "frame {number}.5"
    :foot_of(noun) => "a {noun.name}'s foot"
    :joint(one, other) => "a {one.name}/{other.name} joint"
  }
}

// How a fault or a cure is jotted down, and what a reader should make of the report's words for it.
// It has no meaning if the rules can't express it.
data Wording { name: Text, details: Text = "", meaning: Text? }

fn bent(degree: Degree?, spot: Spot?) -> Wording {
  var details = "", meaning = "bent"
  if degree is some(how) {
    details.add("degree={how.name} ")
    meaning = "{how.name} bent"
  }

  if spot is some(place) {
    details.add("where=\"{place.words()}\"")
    meaning.add(" at {place.words()}")
  }

  Wording { name: "bent", details, meaning }
}

fn Fault.wording(self, boat: [Thing]) -> Wording {
  match self {
    :bent(degree, spot) => bent(degree, spot)
    :rusty(none) => Wording { name: "rusty", meaning: "rusty" }
    :rusty(some(degree)) => Wording {
      name: "rusty",
      details: "degree={degree.name}",
      meaning: none,
    }
    :leaking(none) => Wording { name: "leaking", meaning: "leak" }
    :leaking(some(:slow)) => Wording { name: "leaking", details: "rate=slow", meaning: "weep" }
    :leaking(some(:fast)) => Wording { name: "leaking", details: "rate=fast", meaning: none }
    :damp(none) => Wording { name: "damp", details: "reading=high", meaning: none }
    :damp(some(reading)) => Wording {
      name: "damp",
      details: "reading={reading}",
      meaning: if reading >= 30 { "sodden" } else { "damp (reading {reading})" },
    }
    :chafing(on) => Wording {
      name: "chafing",
      details: "on=@{id(boat, on)}",
      meaning: "chafe on {id(boat, on)}",
    }
  }
}

fn Cure.wording(self, boat: [Thing]) -> Wording {
  match self {
    :replace(none) => Wording { name: "replace", meaning: "replaced" }
    :replace(some(new)) => Wording {
      name: "replace",
      details: "with={new.name}",
      meaning: "replaced with {new.name}",
    }
    :clean => Wording { name: "clean", meaning: "cleaned" }
    :secure(none) => Wording { name: "secure", meaning: none }
    :secure(some(to)) => Wording {
      name: "secure",
      details: "to=@{id(boat, to)}",
      meaning: "secured to {id(boat, to)}",
    }
  }
}

// A finding's line, and what the report should say of it in a Reading's terms.
data Expected { line: Text, is_handled: Bool, level: Level, fault: Text, cure: Text? }

fn Noted.expected(self, boat: [Thing]) -> Expected {
  (part, fault, cure) =
    (id(boat, @thing), @fault.wording(boat), @cure.map(each => each.wording(boat)))
  details = "{fault.details} {cure?.details else ""}"
  can_be_judged = if cure is some(given) { given.meaning is not none } else { @level is not :a }
  Expected {
    line: "{part} {fault.name} {@level.name.upper_ascii()} {cure?.name else ""} {details}",
    is_handled: fault.meaning is not none and can_be_judged,
    level: @level,
    fault: "{part} {fault.meaning else ""}",
    cure: cure.map(each => "{part} {each.meaning else ""}"),
  }
}

// What a reader finds in the body, and the lines that are listed as unhandled.
data Found { readings: List<Reading>, unhandled: List<Int> }

fn read_report(boat: [Thing], text: Str) -> Found {
  var reader = Reader(boat), unhandled = List<Int>()
  for line in text.lines() {
    if line.starts_with("---") {
      reader.begin_section()
    } else if line.strip_prefix("- Line ") is some(rest) {
      unhandled.push(rest.cut(':').0.to_int() else panic("a line number comes next"))
    } else if line.ends_with(".") {
      reader.read_paragraph(line)
    }
  }

  Found { readings: reader.readings, unhandled }
}

fn check_findings(found: Found, notes: [Expected]) {
  var faults = List<(Text, Level)>(), cures = Set<(Text, Level)>(), unhandled = List<Int>()
  for index, note in notes {
    if not note.is_handled {
      unhandled.push(index + 1)
      continue
    }

    faults.push((note.fault, note.level))
    if note.cure is some(cure) { cures.add((cure, note.level)) }
  }

  var faults_read = List<(Text, Level)>(), cures_read = Set<(Text, Level)>()
  for reading in found.readings {
    level = reading.level else continue
    for fault in reading.faults { faults_read.push((fault, level)) }
    for cure in reading.cures { cures_read.add((cure, level)) }
  }

  expect found.unhandled == unhandled
  expect faults_read.size == faults.size and Set.of(faults_read) == Set.of(faults)
  expect cures_read == cures
}

// The trace's links are what the reader found.
fn check_links(composed: report.Report, found: Found, notes: [Expected]) {
  written = composed.sections.flat_map(section => section.paragraphs.flat_map(each => each))
  expect written.size == found.readings.size
  for index, note in notes {
    var roles = List<Level?>()
    for at, reading in found.readings {
      if not written[at].clause.findings.any(each => each.label == "{index + 1}") { continue }
      expect reading.faults.has(note.fault)
      roles.push(reading.level)
    }

    expect roles == if note.is_handled { [none, note.level] } else { [] }
  }
}

fn check_reads_back(generated: [Noted], setting: Setting) {
  boat = setting.boat_seed.map(seed => boats.generate(seed)) else boats.sample
  rules = rule_reader.read_rules([
    Source { file: "house", text: house_rules },
    Source { file: "boat", text: boats.rules_for(boat) },
    Source { file: "order", text: setting.arrangement.rules },
    Source { file: "combine", text: setting.combining.map(each => each.rule).join("\n") },
  ])

  // A repeat may be merged with the original or not, so the words alone can't count it.
  var seen = Set<(Text, Level)>()
  notes = generated
    .map(noted => noted.expected(boat))
    .filter(note => not note.is_handled or seen.add((note.fault, note.level)))

  composed = report.compose(rules, samples.jot(notes.map(note => note.line[..])))
  found = read_report(boat, layout.report_text(composed, 0))
  check_findings(found, notes)
  check_links(composed, found, notes)
}

test "a reader gets back the findings that went in" (notes: List<Noted>, setting: Setting) {
  set_time_limit(120s)
  check_reads_back(notes, setting)
}

fn any_thing(edit rng: random.Rng) -> u8 { u8(rng.below(256)) }

fn one_of<T: Copy>(edit rng: random.Rng, choices: [T]) -> T { choices[rng.below(choices.size)] }

fn one_or_none<T: Copy>(edit rng: random.Rng, choices: [T]) -> T? {
  if rng.below(2) == 0 { one_of(edit rng, choices) } else { none }
}

fn any_fault(edit rng: random.Rng) -> Fault {
  (noun, other) = (one_of(edit rng, Noun.all), one_of(edit rng, Noun.all))
  spots: List<Spot> = [:heel, :frame(u8(rng.below(3))), :foot_of(noun), :joint(noun, other)]
  faults: List<Fault> = [
    :bent(none, none),
    :bent(one_or_none(edit rng, Degree.all), one_or_none(edit rng, spots)),
    :bent(none, one_of(edit rng, spots)),
    :rusty(none),
    :rusty(one_or_none(edit rng, Degree.all)),
    :leaking(one_or_none(edit rng, Rate.all)),
    :damp(MeterReading.of(26 + rng.below(7))),
    :chafing(any_thing(edit rng)),
  ]

  one_of(edit rng, faults)
}

fn any_noted(edit rng: random.Rng) -> Noted {
  cures: List<Cure?> = [
    none,
    none,
    :clean,
    :clean,
    :replace(none),
    :replace(one_of(edit rng, Material.all)),
    :secure(any_thing(edit rng)),
    :secure(one_or_none(edit rng, [any_thing(edit rng)])),
  ]

  Noted {
    thing: any_thing(edit rng),
    fault: any_fault(edit rng),
    level: one_of(edit rng, Level.all),
    cure: one_of(edit rng, cures),
  }
}

// Generated lists are short, and it takes a crowded section to put the names under pressure.
test "a reader gets back a crowded survey" (seed: u64, setting: Setting) {
  set_time_limit(120s)
  var rng = random.new(seed), notes = List<Noted>()
  for _ in 0..5 + rng.below(75) { notes.push(any_noted(edit rng)) }
  check_reads_back(notes, setting)
}
