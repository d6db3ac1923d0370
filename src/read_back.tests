// Reads a printed report as its reader would, from the words alone, and checks that it yields the
// findings that went in. The reader knows the sample boat by a table of its own, and calls none of
// the code that chooses names or merges sentences.
import random
import scan
import ./layout
import ./report
import ./samples

table Thing | id: Str {
  mast      | "mast"
  boom      | "boom"
  port      | "port-plate"
  starboard | "stbd-plate"
  bolts     | "bolts"
  inlet     | "inlet"
  drain     | "drain"
  hose      | "hose"
}

type Fault = bent | rusty | leaking | chafing
type Cure = replace | clean
type Level = a | b | c

// `on` is only used for chafing.
data Noted { thing: Thing, fault: Fault, on: Thing, level: Level, cure: Cure? }

type Meaning =
  | described(List<Thing>)
  | one_of(List<Thing>)  // A short name, and all that it could mean.
  | pronoun(count: Int?)
  | fault(Fault)
  | cure(Cure)
  | level(Level)

// A longer phrase comes before any that it starts with.
const vocabulary: List<(Text, Meaning)> = [
  ("the port and starboard chainplates", :described([:port, :starboard])),
  ("the starboard and port chainplates", :described([:port, :starboard])),
  ("the port chainplate", :described([:port])),
  ("the starboard chainplate", :described([:starboard])),
  ("the main mast", :described([:mast])),
  ("the boom", :described([:boom])),
  ("the keel bolts", :described([:bolts])),
  ("the bronze inlet seacock", :described([:inlet])),
  ("the drain seacock under the sink", :described([:drain])),
  ("the inlet hose", :described([:hose])),
  ("the inlet and drain seacocks", :described([:inlet, :drain])),
  ("the drain and inlet seacocks", :described([:inlet, :drain])),
  ("the chainplate", :one_of([:port, :starboard])),
  ("the seacock", :one_of([:inlet, :drain])),
  ("the inlet seacock", :one_of([:inlet])),
  ("the drain seacock", :one_of([:drain])),
  ("the mast", :one_of([:mast])),
  ("the bolts", :one_of([:bolts])),
  ("the hose", :one_of([:hose])),
  ("it ", :pronoun(1)),
  ("they ", :pronoun(1)),
  ("both ", :pronoun(2)),
  ("all three ", :pronoun(3)),
  ("all four ", :pronoun(4)),
  ("all of them ", :pronoun(none)),
  ("bent", :fault(:bent)),
  ("rusty", :fault(:rusty)),
  ("leak", :fault(:leaking)),
  ("chafe", :fault(:chafing)),
  ("replaced", :cure(:replace)),
  ("cleaned", :cure(:clean)),
  ("must", :level(:a)),
  ("should", :level(:b)),
  ("wait", :level(:b)),
  ("could", :level(:c)),
  ("cosmetic", :level(:c)),
]

fn meanings_in(sentence: Str) -> List<Meaning> {
  lowered = sentence.lower_ascii()
  var input = scan.new(lowered), meanings = List<Meaning>()
  while not input.is_at_end() {
    if vocabulary.first_where(((phrase, _)) => input.rest.starts_with(phrase))
        is some((phrase, meaning)) {
      meanings.push(meaning)
      _ = input.eat(phrase.trim())
    }

    _ = input.eat_until(' ')
    _ = input.eat(" ")
  }

  meanings
}

fn fault_text(thing: Thing, fault: Fault, on: Thing) -> Text {
  if fault is :chafing { "{thing.name} chafing on {on.name}" } else { "{thing.name} {fault.name}" }
}

type Reader {
  in_section: Set<Thing> = Set(),
  in_last_sentence: Set<Thing> = Set(),
  unjudged: List<(Thing, Text)> = [],
  faults: List<Text> = [],
  cures: Set<Text> = Set(),
}

fn Reader.resolve(self, meaning: Meaning) -> List<Thing>? {
  match meaning {
    :described(things) => things
    :one_of(things) => {
      candidates = things.filter(thing => @in_section.has(thing))
      expect candidates.size == 1
      candidates
    }
    :pronoun(count) => {
      expect @in_last_sentence.size > 0
        and @in_last_sentence.size == (count else @in_last_sentence.size)
      @in_last_sentence.keys()
    }
    :fault(_) | :cure(_) | :level(_) => none
  }
}

// A judgment with a subject covers what was said of that subject, and a verdict covers everything.
fn Reader.judge(edit self, subject: [Thing], level: Level) {
  (covered, rest) = (
    @unjudged.filter(((thing, _)) => subject.is_empty() or subject.has(thing)),
    @unjudged.filter(((thing, _)) => not subject.is_empty() and not subject.has(thing)),
  )
  expect not covered.is_empty()
  for (_, text) in covered { @faults.push("{text} {level.name}") }
  @unjudged = rest
}

fn Reader.read_sentence(edit self, sentence: Str) {
  meanings = meanings_in(sentence)
  for meaning in meanings {
    if meaning is :described(things) { @in_section.extend(things) }
  }

  var mentioned = Set<Thing>(), subject = List<Thing>(), level: Level? = none
  var has_verb = false, awaits_object = false
  for meaning in meanings {
    if @resolve(meaning) is some(things) {
      mentioned.extend(things)
      if awaits_object {
        for thing in subject {
          @unjudged.push((thing, fault_text(thing, :chafing, things[0])))
        }
      } else if has_verb {
        subject = things
        has_verb = false
      } else {
        subject.extend(things)
      }

      awaits_object = false
      continue
    }

    has_verb = true
    match meaning {
      :fault(:chafing) => awaits_object = true
      :fault(fault) => for thing in subject {
        @unjudged.push((thing, fault_text(thing, fault, thing)))
      }
      :level(given) => {
        level = given
        @judge(subject, given)
      }
      :cure(cure) => for thing in subject {
        @cures.add("{thing.name} {cure.name} {level?.name else "without a level"}")
      }
      else => panic("the rest are mentions")
    }
  }

  @in_last_sentence = mentioned
}

// Returns the lines that are listed as unhandled.
fn Reader.read_report(edit self, text: Str) -> List<Int> {
  var unhandled = List<Int>()
  for line in text.lines() {
    if line.starts_with("---") {
      @in_section = Set()
    } else if line.strip_prefix("- Line ") is some(rest) {
      unhandled.push(rest.cut(':').0.to_int() else panic("a line number comes next"))
    } else if line.ends_with(".") {
      @in_last_sentence = Set()
      for sentence in line.split_text(". ") { @read_sentence(sentence) }
      expect @unjudged == []
    }
  }

  unhandled
}

table Combine | rule: Str {
  part        | "combine by part"
  remedy      | "combine by remedy"
  defect      | "combine by defect"
  pairs       | "combine by remedy up to 2"
  noun        | "combine by noun, defect"
  area        | "combine by area"
}

table Arrangement | rules: Str {
  as_noted        | ""
  by_part         | "order findings by part\norder topics by count"
  by_severity     | "order findings by severity, defect\nparagraphs by severity up to 3"
}

fn line_for(noted: Noted) -> Text {
  details = if noted.fault is :chafing { "on=@{noted.on.id}" } else { "" }
  "{noted.thing.id} {noted.fault.name} {noted.level.name.upper_ascii()} {noted.cure?.name else ""} {details}"
}

fn check_reads_back(generated: [Noted], combining: [Combine], arrangement: Arrangement) {
  // A repeat may be merged with the original or not, so the words alone can't count it.
  var seen = Set<Text>()
  notes = generated.filter(
    noted => seen.add("{fault_text(noted.thing, noted.fault, noted.on)} {noted.level.name}")
  )

  var faults = List<Text>(), cures = Set<Text>(), unhandled = List<Int>()
  for index, noted in notes {
    if noted.level is :a and noted.cure is none {
      unhandled.push(index + 1)
      continue
    }

    faults.push("{fault_text(noted.thing, noted.fault, noted.on)} {noted.level.name}")
    if noted.cure is some(cure) {
      cures.add("{noted.thing.name} {cure.name} {noted.level.name}")
    }
  }

  rules = samples.rules_with("{arrangement.rules}\n{combining.map(each => each.rule).join("\n")}")
  lines = notes.map(noted => line_for(noted))
  composed = report.compose(rules, samples.jot(lines.map(line => line[..])))
  var reader = Reader {}
  expect reader.read_report(layout.report_text(composed, 0)) == unhandled
  expect reader.faults.sorted() == faults.sorted()
  expect reader.cures == cures

  // The trace's links are what the reader found.
  clauses =
    composed.sections.flat_map(section => section.paragraphs.flat_map(paragraph => paragraph))
  for index, noted in notes {
    linked =
      clauses.filter(written => written.clause.findings.any(each => each.label == "{index + 1}"))
    if unhandled.has(index + 1) {
      expect linked == []
      continue
    }

    expect linked.map(written => written.clause.role) == [:states, :judges(Int(noted.level))]
    expect meanings_in(linked[0].text).has(:fault(noted.fault))
    expect meanings_in(linked[1].text).has(:level(noted.level))
  }
}

test "a reader gets back the findings that went in" (
  notes: List<Noted>,
  combining: List<Combine>,
  arrangement: Arrangement,
) {
  set_time_limit(120s)
  check_reads_back(notes, combining, arrangement)
}

// Generated lists are short, and it takes a crowded section to put the names under pressure.
test "a reader gets back a crowded survey" (
  seed: u64,
  combining: List<Combine>,
  arrangement: Arrangement,
) {
  set_time_limit(120s)
  var rng = random.new(seed), notes = List<Noted>()
  for _ in 0..5 + rng.below(75) {
    notes.push(Noted {
      thing: Thing.all[rng.below(Thing.all.size)],
      fault: Fault.all[rng.below(Fault.all.size)],
      on: Thing.all[rng.below(Thing.all.size)],
      level: Level.all[rng.below(Level.all.size)],
      cure: Cure.all.get(rng.below(Cure.all.size + 1)),
    })
  }

  check_reads_back(notes, combining, arrangement)
}
