// Prints generated surveys, and checks that a reader gets back the findings that went in.
import random
import ./boats { Noun, Thing }
import ./human_reader { Level, Reader, Reading }
import ./layout
import ./report
import ./rule_reader { Source }
import ./samples

const house_rules = """
  severity A advise "must be \{remedy}"
  severity B advise "should be \{remedy} soon" judge "\{this|these} can wait"
  severity C advise "could be \{remedy}" judge "\{this is|these are} cosmetic"
  topic rig "Rig" when area is rig
  topic hull "Hull" when area is hull
  topic plumbing "Plumbing" when area is plumbing
  defect bent say "\{is|are} [\{degree}] bent [at \{where}]"
  defect rusty say "\{is|are} rusty"
  defect leaking
    say "weep\{s|}" when rate is slow
    say "leak\{s|}"
  defect damp
    say "\{is|are} sodden" when reading >= 30
    say "\{is|are} damp (reading \{reading})"
  defect chafing say "chafe\{s|} on \{on}"
  remedy replace "replaced [with \{with}]"
  remedy clean "cleaned"
  remedy secure "secured to \{to}"
  """

table Combine | rule: Str {
  part        | "combine by part"
  remedy      | "combine by remedy"
  defect      | "combine by defect"
  pairs       | "combine by remedy up to 2"
  noun        | "combine by noun, defect"
  area        | "combine by area"
  place       | "combine by where when severity is not A"
}

table Arrangement | rules: Str {
  as_noted        | ""
  by_part         | "order findings by part\norder topics by count"
  by_severity     | "order findings by severity, defect\nparagraphs by severity up to 3"
}

// With no seed, the boat is the sample one.
data Setting { boat_seed: u64?, combining: List<Combine>, arrangement: Arrangement, width: u8 }

type Degree = badly | slightly
type Rate = slow | fast
type Material = bronze | steel
type MeterReading = Int where 27 <= it <= 32

// The last two have a part's noun in the surveyor's own words.
type Spot = heel | frame(u8) | foot_of(Noun) | joint(Noun, Noun)

// A u8 picks one of the boat's parts. No wording has a place for rust's degree.
type Fault =
  | bent(Degree?, Spot?)
  | rusty(Degree?)
  | leaking(Rate?)
  | damp(MeterReading?)
  | chafing(on: u8)

type Cure = replace(Material?) | clean | secure(to: u8?)
data Noted { thing: u8, fault: Fault, level: Level, cure: Cure? }

fn id(boat: [Thing], thing: u8) -> Text { "p{Int(thing) % boat.size}" }

fn Spot.words(self) -> Text {
  match self {
    :heel => "its heel"
    :frame(number) => "frame {number}.5"
    :foot_of(noun) => "a {noun.name}'s foot"
    :joint(one, other) => "a {one.name}/{other.name} joint"
  }
}

// How a fault or a cure is jotted down, and what a reader should make of the report's words for it.
// It has no meaning if the rules can't express it.
data Wording { name: Text, details: Text = "", meaning: Text? }

fn bent(degree: Degree?, spot: Spot?) -> Wording {
  var details = "", meaning = "bent"
  if degree is some(how) {
    details.add("degree={how.name} ")
    meaning = "{how.name} bent"
  }

  if spot is some(place) {
    details.add("where=\"{place.words()}\"")
    meaning.add(" at {place.words()}")
  }

  Wording { name: "bent", details, meaning }
}

fn Fault.wording(self, boat: [Thing]) -> Wording {
  match self {
    :bent(degree, spot) => bent(degree, spot)
    :rusty(none) => Wording { name: "rusty", meaning: "rusty" }
    :rusty(some(degree)) => Wording {
      name: "rusty",
      details: "degree={degree.name}",
      meaning: none,
    }
    :leaking(none) => Wording { name: "leaking", meaning: "leak" }
    :leaking(some(:slow)) => Wording { name: "leaking", details: "rate=slow", meaning: "weep" }
    :leaking(some(:fast)) => Wording { name: "leaking", details: "rate=fast", meaning: none }
    :damp(none) => Wording { name: "damp", details: "reading=high", meaning: none }
    :damp(some(reading)) => Wording {
      name: "damp",
      details: "reading={reading}",
      meaning: if reading >= 30 { "sodden" } else { "damp (reading {reading})" },
    }
    :chafing(on) => Wording {
      name: "chafing",
      details: "on=@{id(boat, on)}",
      meaning: "chafe on {id(boat, on)}",
    }
  }
}

fn Cure.wording(self, boat: [Thing]) -> Wording {
  match self {
    :replace(none) => Wording { name: "replace", meaning: "replaced" }
    :replace(some(new)) => Wording {
      name: "replace",
      details: "with={new.name}",
      meaning: "replaced with {new.name}",
    }
    :clean => Wording { name: "clean", meaning: "cleaned" }
    :secure(none) => Wording { name: "secure", meaning: none }
    :secure(some(to)) => Wording {
      name: "secure",
      details: "to=@{id(boat, to)}",
      meaning: "secured to {id(boat, to)}",
    }
  }
}

// A finding's line, and what the report should say of it in a Reading's terms.
data Expected { line: Text, is_handled: Bool, level: Level, fault: Text, cure: Text? }

fn Noted.expected(self, boat: [Thing]) -> Expected {
  (part, fault, cure) =
    (id(boat, @thing), @fault.wording(boat), @cure.map(each => each.wording(boat)))
  details = "{fault.details} {cure?.details else ""}"
  can_be_judged = if cure is some(given) { given.meaning is not none } else { @level is not :a }
  Expected {
    line: "{part} {fault.name} {@level.name.upper_ascii()} {cure?.name else ""} {details}",
    is_handled: fault.meaning is not none and can_be_judged,
    level: @level,
    fault: "{part} {fault.meaning else ""}",
    cure: cure.map(each => "{part} {each.meaning else ""}"),
  }
}

// A paragraph, and where it is in the trace's words.
data Paragraph { place: Text, text: Text }

// What a reader finds in the body, and the lines that are listed as unhandled.
data Found { paragraphs: List<Paragraph>, readings: List<Reading>, unhandled: List<Int> }

fn read_report(boat: [Thing], text: Str, width: Int) -> Found {
  var reader = Reader(boat), paragraphs = List<Paragraph>(), unhandled = List<Int>()
  var heading = "", number = 0
  for block in text.split_text("\n\n") {
    rows = block.lines()
    if rows is [title, underline] and underline.starts_with("---") {
      reader.begin_section()
      heading = title
      number = 0
    } else if heading == "Unhandled findings" {
      for row in rows {
        rest = row.strip_prefix("- Line ") else continue
        unhandled.push(rest.cut(':').0.to_int() else panic("a line number comes next"))
      }
    } else if not rows.is_empty() {
      expect if width == 0 {
        rows.size == 1
      } else {
        rows.all(row => row.size <= width or not row.has(' '))
      }

      number += 1
      paragraphs.push(Paragraph { place: "{heading}, paragraph {number}", text: rows.join(" ") })
      reader.read_paragraph(rows.join(" "))
    }
  }

  Found { paragraphs, readings: reader.readings, unhandled }
}

fn check_findings(found: Found, notes: [Expected]) {
  var faults = List<(Text, Level)>(), cures = Set<(Text, Level)>(), unhandled = List<Int>()
  for index, note in notes {
    if not note.is_handled {
      unhandled.push(index + 1)
      continue
    }

    faults.push((note.fault, note.level))
    if note.cure is some(cure) { cures.add((cure, note.level)) }
  }

  var faults_read = List<(Text, Level)>(), cures_read = Set<(Text, Level)>()
  for reading in found.readings {
    level = reading.level else continue
    for fault in reading.faults { faults_read.push((fault, level)) }
    for cure in reading.cures { cures_read.add((cure, level)) }
  }

  expect found.unhandled == unhandled
  expect faults_read.size == faults.size and Set.of(faults_read) == Set.of(faults)
  expect cures_read == cures
}

// One clause of the printed trace.
data Link { level: Level?, labels: List<Int>, text: Text, mentions: List<Text> = [] }

data Trace { paragraphs: List<Paragraph>, links: List<Link> }

// Reads "states 1, 2: ..." or "judges 1, 2 as A: ...".
fn read_link(row: Str) -> Link {
  (role, some(text)) = row.cut_text(": ") else panic("a clause follows its role")
  (verb, some(rest)) = role.cut(' ') else panic("a role has labels")
  (labels, severity) = rest.cut_text(" as ")
  level = Level.from_name((severity else "").lower_ascii())
  expect verb == if level is none { "states" } else { "judges" }
  Link {
    level,
    labels: labels.split_text(", ").map(label => label.to_int() else panic("labels are numbers")),
    text,
  }
}

fn read_trace(text: Str) -> Trace {
  var paragraphs = List<Paragraph>(), links = List<Link>()
  for block in text.split_text("\n\n").list()[1..] {
    rows = block.lines()
    start = links.size
    for row in rows[1..] {
      if row.strip_prefix("      ") is some(mention) {
        links[links.size - 1].mentions.push(mention)
      } else {
        links.push(read_link(row.trim()))
      }
    }

    paragraphs.push(Paragraph {
      place: rows[0],
      text: links[start..].map(link => link.text).join(" "),
    })
  }

  Trace { paragraphs, links }
}

// The trace has the report's own words, and links each clause to just what the reader found in it.
fn check_trace(printed: Trace, found: Found, notes: [Expected]) {
  expect printed.paragraphs == found.paragraphs
  expect printed.links.size == found.readings.size

  var roles = List.filled(notes.size, List<Level?>())
  for at, link in printed.links {
    reading = found.readings[at]
    linked = link.labels.map(label => notes[label - 1])
    expect link.level == reading.level
    expect link.mentions.sorted() == reading.mentions.sorted()
    expect Set.of(linked.map(note => note.fault)) == reading.faults
    if link.level is not none {
      expect Set.of(linked.filter_map(note => note.cure)) == reading.cures
    }

    for label in link.labels { roles[label - 1].push(link.level) }
  }

  for index, note in notes {
    expect roles[index] == if note.is_handled { [none, note.level] } else { [] }
  }
}

fn check_reads_back(generated: [Noted], setting: Setting) {
  boat = setting.boat_seed.map(seed => boats.generate(seed)) else boats.sample
  rules = rule_reader.read_rules([
    Source { file: "house", text: house_rules },
    Source { file: "boat", text: boats.rules_for(boat) },
    Source { file: "order", text: setting.arrangement.rules },
    Source { file: "combine", text: setting.combining.map(each => each.rule).join("\n") },
  ])

  // A repeat may be merged with the original or not, so the words alone can't count it.
  var seen = Set<(Text, Level)>()
  notes = generated
    .map(noted => noted.expected(boat))
    .filter(note => not note.is_handled or seen.add((note.fault, note.level)))

  composed = report.compose(rules, samples.jot(notes.map(note => note.line[..])))
  found = read_report(boat, layout.report_text(rules, composed, none, setting.width), setting.width)
  check_findings(found, notes)
  check_trace(read_trace(layout.trace_text(rules, composed, none)), found, notes)
}

test "a reader gets back the findings that went in" (notes: List<Noted>, setting: Setting) {
  set_time_limit(120s)
  check_reads_back(notes, setting)
}

fn any_thing(edit rng: random.Rng) -> u8 { u8(rng.below(256)) }

fn one_of<T: Copy>(edit rng: random.Rng, choices: [T]) -> T { choices[rng.below(choices.size)] }

fn one_or_none<T: Copy>(edit rng: random.Rng, choices: [T]) -> T? {
  if rng.below(2) == 0 { one_of(edit rng, choices) } else { none }
}

fn any_fault(edit rng: random.Rng) -> Fault {
  (noun, other) = (one_of(edit rng, Noun.all), one_of(edit rng, Noun.all))
  spots: List<Spot> = [:heel, :frame(u8(rng.below(3))), :foot_of(noun), :joint(noun, other)]
  faults: List<Fault> = [
    :bent(none, none),
    :bent(one_or_none(edit rng, Degree.all), one_or_none(edit rng, spots)),
    :bent(none, one_of(edit rng, spots)),
    :rusty(none),
    :rusty(one_or_none(edit rng, Degree.all)),
    :leaking(one_or_none(edit rng, Rate.all)),
    :damp(MeterReading.of(26 + rng.below(7))),
    :chafing(any_thing(edit rng)),
  ]

  one_of(edit rng, faults)
}

fn any_noted(edit rng: random.Rng) -> Noted {
  cures: List<Cure?> = [
    none,
    none,
    :clean,
    :clean,
    :replace(none),
    :replace(one_of(edit rng, Material.all)),
    :secure(any_thing(edit rng)),
    :secure(one_or_none(edit rng, [any_thing(edit rng)])),
  ]

  Noted {
    thing: any_thing(edit rng),
    fault: any_fault(edit rng),
    level: one_of(edit rng, Level.all),
    cure: one_of(edit rng, cures),
  }
}

// Generated lists are short, and it takes a crowded section to put the names under pressure.
test "a reader gets back a crowded survey" (seed: u64, setting: Setting) {
  set_time_limit(120s)
  var rng = random.new(seed), notes = List<Noted>()
  for _ in 0..5 + rng.below(75) { notes.push(any_noted(edit rng)) }
  check_reads_back(notes, setting)
}
