// Generated surveys: their rules, their findings, and what a report should say of each finding.
import random
import ./boats { Noun, Thing }
import ./human_reader { Level }
import ./rule_reader { Source }
import ./rules { Rules }

const house_rules = """
  severity A advise "must be \{remedy}"
  severity B advise "should be \{remedy} soon" judge "\{this|these} can wait"
  severity C advise "could be \{remedy}" judge "\{this is|these are} cosmetic"
  topic rig "Rig" when area is rig
  topic hull "Hull" when area is hull
  topic plumbing "Plumbing" when area is plumbing
  defect bent say "\{is|are} [\{degree}] bent [at \{where}]"
  defect rusty say "\{is|are} rusty"
  defect leaking
    say "weep\{s|}" when rate is slow
    say "leak\{s|}"
  defect damp
    say "\{is|are} sodden" when reading >= 30
    say "\{is|are} damp (reading \{reading})"
  defect chafing say "chafe\{s|} on \{on}"
  """

const remedies: List<(Text, Text)> = [
  ("replace", `replaced [with {with}]`),
  ("clean", "cleaned"),
  ("secure", `secured to {to}`),
]

// The first remedy of each pair covers the second.
pub table Covers | pairs: List<(Text, Text)> {
  nothing        | []
  rivals         | [("replace", "clean"), ("secure", "clean")]
  secure_first   | [("secure", "replace"), ("replace", "clean")]
  secure_between | [("replace", "secure"), ("secure", "clean")]
  clean_first    | [("clean", "replace"), ("clean", "secure")]
}

fn Covers.rules(self) -> Text {
  var text = ""
  for (name, words) in remedies {
    covered = @pairs.filter(pair => pair.0 == name).map(pair => pair.1).join(", ")
    text.add(
      "remedy {name} \"{words}\" {if covered.is_empty() { "" } else { "covers" }} {covered}\n"
    )
  }

  text
}

pub table Combine | rule: Str {
  part            | "combine by part"
  remedy          | "combine by remedy"
  defect          | "combine by defect"
  pairs           | "combine by remedy up to 2"
  noun            | "combine by noun, defect"
  area            | "combine by area"
  place           | "combine by where when severity is not A"
}

pub table Arrangement | rules: Str {
  as_noted            | ""
  by_part             | "order findings by part\norder topics by count"
  by_severity         | "order findings by severity, defect\nparagraphs by severity up to 3"
}

// With no seed, the boat is the sample one.
pub data Setting {
  boat_seed: u64?,
  combining: List<Combine>,
  arrangement: Arrangement,
  covers: Covers,
  width: u8,
}

pub fn rules_for(boat: [Thing], setting: Setting, first_rules: Str) -> Rules {
  rule_reader.read_rules([
    Source { file: "first", text: first_rules },
    Source { file: "house", text: house_rules },
    Source { file: "remedies", text: setting.covers.rules() },
    Source { file: "boat", text: boats.rules_for(boat) },
    Source { file: "order", text: setting.arrangement.rules },
  ])
}

pub type Degree = badly | slightly
pub type Rate = slow | fast
pub type Material = bronze | steel
pub type MeterReading = Int where 27 <= it <= 32

// The last two have a part's noun in the surveyor's own words.
pub type Spot = heel | frame(u8) | foot_of(Noun) | joint(Noun, Noun)

// A u8 picks one of the boat's parts. No wording has a place for rust's degree.
pub type Fault =
  | bent(Degree?, Spot?)
  | rusty(Degree?)
  | leaking(Rate?)
  | damp(MeterReading?)
  | chafing(on: u8)

pub type Cure = replace(Material?) | clean | secure(to: u8?)
pub data Noted { thing: u8, fault: Fault, level: Level, cure: Cure? }

fn id(boat: [Thing], thing: u8) -> Text { "p{Int(thing) % boat.size}" }

fn Spot.words(self) -> Text {
  match self {
    :heel => "its heel"
    :frame(number) => "frame {number}.5"
    :foot_of(noun) => "a {noun.name}'s foot"
    :joint(one, other) => "a {one.name}/{other.name} joint"
  }
}

// How a fault or a cure is jotted down, and what a reader should make of the report's words for it.
// It has no meaning if the rules can't express it.
pub data Wording { name: Text, details: Text = "", meaning: Text? }

fn bent(degree: Degree?, spot: Spot?) -> Wording {
  var details = "", meaning = "bent"
  if degree is some(how) {
    details.add("degree={how.name} ")
    meaning = "{how.name} bent"
  }

  if spot is some(place) {
    details.add("where=\"{place.words()}\"")
    meaning.add(" at {place.words()}")
  }

  Wording { name: "bent", details, meaning }
}

fn Fault.wording(self, boat: [Thing]) -> Wording {
  match self {
    :bent(degree, spot) => bent(degree, spot)
    :rusty(none) => Wording { name: "rusty", meaning: "rusty" }
    :rusty(some(degree)) => Wording {
      name: "rusty",
      details: "degree={degree.name}",
      meaning: none,
    }
    :leaking(none) => Wording { name: "leaking", meaning: "leak" }
    :leaking(some(:slow)) => Wording { name: "leaking", details: "rate=slow", meaning: "weep" }
    :leaking(some(:fast)) => Wording { name: "leaking", details: "rate=fast", meaning: none }
    :damp(none) => Wording { name: "damp", details: "reading=high", meaning: none }
    :damp(some(reading)) => Wording {
      name: "damp",
      details: "reading={reading}",
      meaning: if reading >= 30 { "sodden" } else { "damp (reading {reading})" },
    }
    :chafing(on) => Wording {
      name: "chafing",
      details: "on=@{id(boat, on)}",
      meaning: "chafe on {id(boat, on)}",
    }
  }
}

fn Cure.wording(self, boat: [Thing]) -> Wording {
  match self {
    :replace(none) => Wording { name: "replace", meaning: "replaced" }
    :replace(some(new)) => Wording {
      name: "replace",
      details: "with={new.name}",
      meaning: "replaced with {new.name}",
    }
    :clean => Wording { name: "clean", meaning: "cleaned" }
    :secure(none) => Wording { name: "secure", meaning: none }
    :secure(some(to)) => Wording {
      name: "secure",
      details: "to=@{id(boat, to)}",
      meaning: "secured to {id(boat, to)}",
    }
  }
}

// A finding's line, and what the report should say of it in a Reading's terms.
pub data Expected {
  part: Text,
  defect: Wording,
  remedy: Wording?,
  is_handled: Bool,
  level: Level,
  fault: Text,
  cure: Text?,
}

pub fn Expected.line(self) -> Text {
  details = "{@defect.details} {@remedy?.details else ""}"
  "{@part} {@defect.name} {@level.name.upper_ascii()} {@remedy?.name else ""} {details}"
}

pub fn Noted.expected(self, boat: [Thing]) -> Expected {
  (part, fault, cure) =
    (id(boat, @thing), @fault.wording(boat), @cure.map(each => each.wording(boat)))
  can_be_judged = if cure is some(given) { given.meaning is not none } else { @level is not :a }
  Expected {
    part,
    defect: fault,
    remedy: cure,
    is_handled: fault.meaning is not none and can_be_judged,
    level: @level,
    fault: "{part} {fault.meaning else ""}",
    cure: cure.map(each => "{part} {each.meaning else ""}"),
  }
}

fn any_thing(edit rng: random.Rng) -> u8 { u8(rng.below(256)) }

fn one_of<T: Copy>(edit rng: random.Rng, choices: [T]) -> T { choices[rng.below(choices.size)] }

fn one_or_none<T: Copy>(edit rng: random.Rng, choices: [T]) -> T? {
  if rng.below(2) == 0 { one_of(edit rng, choices) } else { none }
}

fn any_fault(edit rng: random.Rng) -> Fault {
  (noun, other) = (one_of(edit rng, Noun.all), one_of(edit rng, Noun.all))
  spots: List<Spot> = [:heel, :frame(u8(rng.below(3))), :foot_of(noun), :joint(noun, other)]
  faults: List<Fault> = [
    :bent(none, none),
    :bent(one_or_none(edit rng, Degree.all), one_or_none(edit rng, spots)),
    :bent(none, one_of(edit rng, spots)),
    :rusty(none),
    :rusty(one_or_none(edit rng, Degree.all)),
    :leaking(one_or_none(edit rng, Rate.all)),
    :damp(MeterReading.of(26 + rng.below(7))),
    :chafing(any_thing(edit rng)),
  ]

  one_of(edit rng, faults)
}

pub fn any_noted(edit rng: random.Rng) -> Noted {
  cures: List<Cure?> = [
    none,
    none,
    :clean,
    :clean,
    :replace(none),
    :replace(one_of(edit rng, Material.all)),
    :secure(any_thing(edit rng)),
    :secure(one_or_none(edit rng, [any_thing(edit rng)])),
  ]

  Noted {
    thing: any_thing(edit rng),
    fault: any_fault(edit rng),
    level: one_of(edit rng, Level.all),
    cure: one_of(edit rng, cures),
  }
}
