import ./samples

// The report's paragraphs, with " / " between them.
fn tell(more_rules: Str, lines: [Text]) -> Text {
  survey = samples.survey(more_rules, lines)
  expect survey.report.unhandled == []
  survey.paragraphs().map(paragraph => samples.paragraph_text(paragraph)).join(" / ")
}

test "a part is described in full, then by a pronoun, and later by a short name" {
  expect tell("", [
    "mast bent A replace",
    "mast leaking B clean",
    "boom bent B clean",
    "mast rusty C clean",
  ])
    == "The main mast is bent, and must be replaced at once. "
      + "It also leaks, and should be cleaned soon. "
      + "The boom is bent, and should be cleaned soon. "
      + "The mast is rusty, and could be cleaned."
}

test "a short name stops being used once it fits a second part" {
  lines: List<Text> = [
    "inlet bent C", "inlet rusty C", "drain bent C", "inlet leaking C", "drain rusty C",
  ]
  expect tell("", lines).replace(" This is cosmetic.", "")
    == "The bronze inlet seacock is bent. The seacock is also rusty. "
      + "The drain seacock under the sink is bent. "
      + "The inlet seacock leaks. The drain seacock is rusty."
}

test "a short name isn't used beside a part whose name has that noun before its last word" {
  pumps = """
    part a "manual pump" in plumbing short "pump"
    part b "pump electric" in plumbing
    """
  expect tell(pumps, ["a bent C", "b bent C", "a rusty C"]).contains(" The manual pump is rusty.")
  expect tell(pumps, ["a bent C", "hose bent C", "a rusty C"]).contains(" The pump is rusty.")
}

// Tells of a part that has a short name, then of another part, and then of the first again.
fn tell_of_rivals(name: Str, short: Str, other: Str) -> Text {
  rules = "part a \"{name}\" in rig short \"{short}\"\npart b \"{other}\" in rig"
  tell(rules, ["a bent C", "b bent C", "a rusty C"])
}

test "a short name isn't used beside a part that has its words in a compound" {
  (name, short, other) = each(
    ("fresh water pump", "water pump", "raw-water pump"),
    ("fuel pump", "pump", "bilge-pump"),
    ("manual freshwater pump", "freshwater pump", "electric fresh water pump"),
    ("baby stay", "stay", "forestay"),
    ("forward heads valve", "heads valve", "aft head valve"),
    ("upper SKIPPER'S berth", "SKIPPER'S berth", "lower skipper's berth"),
  )
  expect tell_of_rivals(name, short, other).contains(" The {name} is rusty.")
  expect tell_of_rivals(name, short, "sea-cock").contains(" The {short} is rusty.")
}

// The ways to write one name, with any two of its words joined.
fn any_spelling(words: [Str], joints: [Str]) -> Text {
  (at, joint) = (each(0..words.size), joints[each(0..joints.size)])
  if at == 0 { words.join(" ") } else { words[..at].join(" ") + joint + words[at..].join(" ") }
}

test "how words are joined never makes a short name seem clear" {
  words: List<Str> = ["raw", "water", "feed", "pump"]
  marks: List<Str> = ["-", "/", "\u{2011}"]
  (short_joints, other_joints) = each((marks + [""], marks), (marks, marks + [""]))
  short = any_spelling(words[each(1..4)..], short_joints)
  other = any_spelling(words, other_joints)
  expect tell_of_rivals("manual {short}", short, other).contains(" The manual {short} is rusty.")
}

// Tells that the part is bent at a place, and then that it's rusty. The place is in a phrasing's
// fixed words, since as a detail it would rule out a pronoun whatever its nouns were.
fn tell_of_place(more_rules: Str, part: Str, place: Str) -> Text {
  rules = "{more_rules}\ndefect kinked say \"is bent at {place}\""
  tell(rules, ["{part} kinked A replace", "{part} rusty B clean"])
}

test "a noun in the surveyor's own words mentions a part whose name ends with it after a hyphen" {
  expect tell_of_place(`part p "bilge-pump"`, "mast", "the pump")
    .contains(" The mast is also rusty")
}

test "a part later in the same sentence competes for a short name" {
  expect tell("", ["port-plate bent C", "port-plate chafing C on=@stbd-plate"])
    .contains("The port chainplate also chafes on the starboard chainplate.")
}

test "no pronoun follows a sentence that mentions another part" {
  expect tell("", ["hose chafing A secure on=@inlet", "hose rusty B clean"])
    .ends_with(" The hose is also rusty, and should be cleaned soon.")
  expect tell("", ["hose bent A secure to=@mast", "hose rusty B clean"])
    .contains(" The hose is also rusty")
}

test "a part's noun in the surveyor's own words counts as a mention" {
  where = each(
    "the rudder's heel",
    "a keel bolt",
    "the Seacocks",
    "the RUDDER'S heel",
    "the mast/boom joint",
    "the rudder—just",
    "a mast-mounted clip",
  )
  expect tell_of_place("", "hose", where).contains(" The hose is also rusty")
  expect tell("", [`inlet bent C where="the other seacock"`, "inlet rusty C"])
    .contains(" The inlet seacock is also rusty")
  expect tell_of_place("", "hose", "the end").contains(" It is also rusty")
}

const detail_rules = """
  defect worn say "\{is|are} worn [by \{by}] [for \{length} of \{whole}]"
  defect state say "\{is|are} \{state}"
  defect weeping say "weep\{s|}" when rate is slow
  defect soft say "\{is|are} soft [for \{depth} in \{layer}]" when depth is deep
  remedy renew "replaced [with \{with}]"
  combine by part
  """

// Tells these findings of the part and then another, and returns the second sentence's first word.
fn opening_after(part: Str, findings: [Text]) -> Text {
  lines = findings.map(finding => "{part} {finding}") + ["{part} leaking C clean"]
  told = tell(detail_rules, lines)
  sentence = told.split_text(". ").get(1) else panic("there are two passages")
  sentence.cut(' ').0
}

test "it and they follow a shown detail just if its value has no letter" {
  (part, pronoun) = each(("mast", "It"), ("bolts", "They"))
  (value, has_letter) = each(
    ("steel", true),
    (`"2 mm"`, true),
    ("Ø", true),
    (`"@mast"`, true),
    ("38", false),
    (`"1/2\""`, false),
  )
  findings = each(
    ["worn B clean by={value}"],
    ["worn B renew with={value}"],
    ["bent B renew with={value}", "rusty B renew with={value}"],
    ["bent B clean", "state B clean state={value}"],
  )
  expect opening_after(part, findings) == if has_letter { "The" } else { pronoun }
}

test "a detail counts as shown when it's merged with the same fixed words" {
  (fixed, shown) = ("rusty B clean", "state B clean state=rusty")
  expect opening_after("mast", each([fixed, shown], [shown, fixed])) == "The"
}

test "a pronoun still follows a detail that's only tested, or that mentions its own part" {
  finding = each("weeping B clean rate=slow", "soft B clean depth=deep", "worn B clean by=@mast")
  expect opening_after("mast", [finding]) == "It"
}

test "a detail only rules out a pronoun in the very next sentence" {
  expect tell(detail_rules, [
    "mast worn B renew by=rope",
    "mast leaking B renew",
    "mast rusty C clean",
  ]).contains(" The mast should be replaced soon. It is also rusty")
  expect tell(detail_rules, [
    "mast bent B renew with=steel",
    "mast leaking B renew with=steel",
    "mast rusty C clean",
  ]).contains(" It should be replaced with steel soon. The mast is also rusty")
}

test "a pronoun for several parts still follows a detail" {
  lines: List<Text> = ["mast bent B clean degree=badly", "boom rusty B clean"]
  expect tell("combine by remedy", lines).ends_with(" Both should be cleaned soon.")
  expect tell("combine by remedy", lines + ["port-plate rusty B clean"]).contains(" All three")
  expect tell("combine by remedy", ["bolts bent B clean degree=badly", "rudder rusty B clean"])
    .contains(" All of them")
}

test "the surveyor's own words may name another hose, which the rules don't declare" {
  expect tell("", [`hose chafing A replace on="the fuel hose"`, "hose rusty B clean"])
    .contains(" The inlet hose is also rusty")
  expect tell("", [`inlet chafing C on="a fuel hose"`, "hose bent C", "hose rusty C"])
    .contains(" The inlet hose is also rusty")

  clip = `part clip "clip" in rig located "on the mizzen mast"`
  expect tell(clip, ["mast bent C", "clip bent C", "mast rusty C"])
    .contains(" The main mast is rusty")
}

test "a pronoun stays in its paragraph, and a short name in its section" {
  lines: List<Text> = ["mast bent A replace", "mast rusty B clean"]
  expect tell("paragraphs by severity", lines)
    .ends_with(" / The mast is rusty, and should be cleaned soon.")
  sail = `part sail "storm jib" short "jib"`
    + "\n"
    + `topic a "A" when severity is A`
    + "\n"
    + `topic b "B"`
  expect tell(sail, ["sail bent A replace", "sail rusty B clean"])
    .contains(" / The storm jib is rusty")
}

test "a pronoun agrees with its parts, and stands for all of the last sentence's" {
  expect tell("", ["bolts bent A replace", "bolts leaking B clean"])
    .contains(" They also leak, and")
  expect tell("combine by remedy", ["mast bent B clean", "boom rusty B clean"])
    .ends_with(" Both should be cleaned soon.")
  expect tell("combine by remedy", [
    "mast bent B clean",
    "boom rusty B clean",
    "port-plate bent B clean",
  ])
    == "The main mast and the port chainplate are bent, and the boom is rusty. All three should be cleaned soon."
  expect tell("combine by remedy", [
    "mast bent B clean",
    "boom rusty B clean",
    "port-plate bent B clean",
    "stbd-plate bent B clean",
  ]).ends_with(" All four should be cleaned soon.")
  expect tell("combine by remedy", ["bolts bent B clean", "rudder rusty B clean"])
    .contains(" All of them should")
  expect tell("combine by defect", ["mast bent B clean", "boom bent B replace"])
    .ends_with(" The mast should be cleaned soon. The boom should be replaced soon.")
}

test "names that differ only in their first word share the rest" {
  expect tell("combine by defect", ["port-plate bent C", "boom bent C", "stbd-plate bent C"])
    == "The port and starboard chainplates and the boom are bent. This is cosmetic."
  shelves = """
    part a "port shelf" in hull located "in the saloon"
    part b "starboard shelf" in hull located "in the saloon"
    part c "upper shelf" in hull located "in the heads"
    noun shelf plural shelves
    combine by defect
    """
  expect tell(shelves, ["a bent C", "b bent C", "c bent C"]).starts_with(
    "The port and starboard shelves in the saloon and the upper shelf in the heads are bent."
  )
}

// Tells of two parts with this noun, which is declared to have this plural.
fn tell_of_pair(noun: Str, plural: Str) -> Text {
  rules = """
    part a "fixed {noun}" in rig
    part b "spare {noun}" in rig
    noun {noun} plural {plural}
    combine by defect
    """
  tell(rules, ["a bent C", "b bent C"])
}

test "a declared plural keeps its capitals" {
  expect tell_of_pair("GPS", "GPSs").starts_with("The fixed and spare GPSs are bent.")
}

test "any declared plural is printed as it was written, and still compared without its case" {
  plural = each("Écope", "HALF-SHELVE", "Schließe", "VHF") + each("s", "S", "'s", "s.", "")
  expect tell_of_pair("Thing", plural).starts_with("The fixed and spare {plural} are bent.")

  rules = "part a \"fixed Thing\" in rig\nnoun Thing plural {plural}"
  expect tell_of_place(rules, "mast", "{plural} aloft").contains(" The mast is also rusty")
}

test "a noun isn't shared if its plural would name another part" {
  winches = """
    part a "main winch" in rig
    part b "spare winch" in rig
    part c "main halyard winches" in rig plural short "main winches"
    combine by defect
    """
  expect tell(winches, ["c rusty C", "a bent C", "b bent C"])
    .contains(" The main winch and the spare winch are bent.")
}

// Each has the words of one of the sample's rules, put together in another way.
const synonyms = """
  defect kinked say "\{is|are} bent"
  defect dripping say "\{leaks|leak}"
  defect state say "\{is|are} \{state}"
  remedy renew "replaced [with \{with}]"
  remedy wash " cleaned"
  combine by severity
  """

test "two rules with the same words don't make a sentence say them twice" {
  expect tell(synonyms, ["boom bent A replace", "boom kinked A renew"])
    == "The boom is bent, and must be replaced at once."
}

// A defect or a remedy as it's usually noted, and by a synonym.
table Defect | usual: Str | synonym: Str | details: Str {
  bent       | "bent"     | "kinked"     | ""
  leaking    | "leaking"  | "dripping"   | ""
  rusty      | "rusty"    | "state"      | "state=rusty"
}

table Remedy | usual: Str | synonym: Str {
  nothing    | ""         | ""
  replace    | "replace"  | "renew"
  clean      | "clean"    | "wash"
}

type Spar = mast | boom
data Note { spar: Spar, defect: Defect, remedy: Remedy, has_synonyms: Bool }

fn Note.line(self, uses_synonyms: Bool) -> Text {
  if not uses_synonyms { return "{@spar.name} {@defect.usual} B {@remedy.usual}" }
  "{@spar.name} {@defect.synonym} B {@remedy.synonym} {@defect.details}"
}

// The report's clauses, with the subject named in place of each "It".
fn tell_without_it(lines: [Text]) -> List<Text> {
  samples.survey(synonyms, lines).paragraphs().flat_map(paragraph => {
    paragraph.map(written => {
      rest = written.text.strip_prefix("It ") else return copy written.text
      "The {Spar.all[written.clause.subject[0]].name} {rest}"
    })
  })
}

test "findings merge by their words, whichever rules gave them" (notes: List<Note>) {
  usual = notes.map(note => note.line(false))
  mixed = notes.map(note => note.line(note.has_synonyms))
  expect tell_without_it(mixed) == tell_without_it(usual)

  // Only a synonym that shows a detail can cost a pronoun.
  if notes.any(note => note.has_synonyms and note.defect is :rusty) { return }
  expect tell(synonyms, mixed) == tell(synonyms, usual)
}
