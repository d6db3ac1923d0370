fn read_text(text: Str) -> Rules { read_rules([Source { file: "a", text }]) }

fn error_in(text: Str) -> Text {
  _ = read_text(text) catch e { return "{e.place.line}: {e.message}" }
  "no error"
}

test "every kind of rule is read, on one line or several" {
  found = read_text("""
    title "Kittiwake"  # the boat
    topic urgent "Urgent" when severity is A and extent is not slight
    severity A
      advise "must be \{remedy}"

      # A comment doesn't end a rule.
      advise "\{has|have} to be \{remedy}"
      judge "\{this is|these are} serious"
    defect bent say "\{is|are} buckled" when extent is severe
      say "\{is|are} bent"
    remedy replace "replaced [with \{new}]"
    part shelf "port shelf" in cabin located "over the berth" short "shelf", "book shelf"
    part bolts "keel bolts" plural
    noun shelf plural shelves
    """)
  expect found.title == "Kittiwake"
  expect found.severities[0].advice.size == 2 and found.severities[0].verdicts.size == 1
  expect found.topics[0].condition.tests.size == 2
  expect found.defects[0].phrasings.size == 2 and found.remedies[0].name == "replace"
  expect found.inventory.parts[0].full_name().text == "port shelf over the berth"
  expect found.inventory.parts[0].strict.nouns == ["shelf", "shelves"]
  expect found.inventory.parts[1].is_plural
}

test "a mistake is reported with its line" {
  expect error_in("\nsevrity A") == `2: no rule starts with "sevrity"`
  expect error_in(" title \"x\"") == "1: this line is indented, but continues no rule"
  expect error_in("title \"x\"\n y") == `2: expected nothing more, but found "y"`
  expect error_in("title \"x\"\ntitle \"y\"") == "2: title was already given at a:1"
  expect error_in("severity A") == "1: expected advise or judge"
  expect error_in("defect d\n say \"\{x\"") == "2: a \{ isn't closed"
  expect error_in(`defect d say "{part}"`) == "1: a detail can't be named part"
  expect error_in(`topic t "T" when severity is Z`) == "1: unknown severity Z"
  expect error_in(`topic t "T" when severity > 1`) == "1: test a severity with is or is not"
  expect error_in(`topic t "T" when aera is rig`)
    == "1: no defect or remedy uses a detail named aera"
  expect error_in(`part p "seacock under the sink"`).contains("has to end with its noun")
  expect error_in(`part b "cleat aft"`).contains("has to end with its noun")
  expect error_in(`part p "mast" in rig in deck`).contains("one each of in and located")
  expect error_in("part a \"mizzen mast\"\npart b \"mast\"")
    == "2: the description of b also fits a; add a word that tells them apart"
}

test "a severity may have one heading, anywhere after its name" {
  rule = each(
    `severity A heading "Urgent" advise "must be {remedy}" judge "this is bad"`,
    `severity A advise "must be {remedy}" heading "Urgent" judge "this is bad"`,
    `severity A advise "must be {remedy}" judge "this is bad" heading "Urgent"`,
  )
  severity = read_text(rule).severities[0]
  expect severity.heading == "Urgent" and severity.advice.size == 1 and severity.verdicts.size == 1
  expect error_in("{rule}\n heading \"Now\"") == "2: a severity takes only one heading"
}

test "a heading is optional, needs words, and doesn't make a severity by itself" {
  expect read_text(`severity A judge "this is bad"`).severities[0].heading is none
  expect error_in(`severity A heading " "`) == "1: expected a heading, but the quotes are empty"
  expect error_in(`severity A heading "Urgent"`) == "1: expected advise or judge"
  expect error_in(`severity A title "Urgent"`)
    == `1: expected heading, advise or judge, but found "title"`
}

// The error in a defect whose first phrasing is this one, and whose second is milder.
fn error_in_phrasing(phrasing: Str) -> Text {
  error_in("""
    defect damp
      say {phrasing}
      say "is damp (\{reading})"
    remedy dry "dried [for \{weeks}]"
    """)
}

test "a misspelled field in a phrasing is refused, and doesn't leave a finding to a milder one" {
  expect error_in_phrasing(`"{is|are} sodden" when raeding >= 30`)
    == "2: raeding and reading are spelled almost alike; "
      + "correct one, or declare your details with a detail rule"
  expect error_in_phrasing(`"is sodden ({raeding})" when reading >= 30`).starts_with("2: raeding")
  expect error_in_phrasing(`"is sodden [{raeding}]" when raeding >= 30`).starts_with("2: raeding")
  expect error_in_phrasing(`"is sodden" when weks > 4`).starts_with("2: weks and weeks")
  expect error_in_phrasing(`"is sodden" when sevrity is A`).starts_with("2: sevrity and severity")
  expect error_in(`defect damp say "x" when moistrue >= 25 say "y" when moisture >= 10`)
    .starts_with("1: moistrue and moisture")
}

test "a phrasing may test a detail that nothing shows, or show two that look alike" {
  phrasing = each(
    `"is sodden" when reading >= 30`,
    `"is sodden" when extent is wide`,
    `"is sodden" when weeks > 4`,
    `"is sodden for {size} on the {side} side" when side is port`,
    `"is sodden at the {port}" when port is open`,
  )
  expect error_in_phrasing(phrasing) == "no error"
}

test "detail rules add up, and a name may be repeated or go unused" {
  found = read_rules([
    Source { file: "a", text: "detail at, on,\n  at\ndetail by" },
    Source { file: "b", text: "detail on, spare" },
  ])
  expect found.declared_details == Set.of(["at", "on", "by", "spare"])
}

test "a detail rule needs names, and none can be a built-in field" {
  name = each("part", "noun", "area", "defect", "severity", "remedy")
  expect error_in("detail at,\n  {name},\n  on") == "2: a detail can't be named {name}"
  expect error_in(each("detail", "detail at,")) == "1: expected a name for the detail"
  expect error_in("detail at on") == `1: expected nothing more, but found "on"`
}

// Each way that a rule can use a detail, whose name goes in place of NAME, on the second line.
const detail_uses: List<Str> = [
  "defect d\n say \"is \{NAME}\"\n say \"is bad\"",
  "defect d say \"is bad\"\n say \"is bad [by \{reading} at \{NAME}]\"",
  "defect d say \"is bad\" when\n NAME\n >= 30",
  "defect d say \"is bad\" when reading > 1\n and NAME is not low\n or high",
  "remedy r\n \"dried [for \{NAME}]\"",
  "topic t \"T\"\n when NAME is low\n or high",
  "combine by part,\n NAME,\n defect",
  "combine by part\n when NAME\n < 3",
]

test "once details are declared, any rule is refused just if it uses another" {
  name = each("meter", "raeding", "Reading")
  use = detail_uses[each(0..detail_uses.size)].replace("NAME", name)
  rule = Source { file: "use", text: use }
  shown = Source { file: "shown", text: "defect e say \"is \{reading}\" say \"is \{{name}}\"" }
  declared = Source { file: "declared", text: "detail reading" }

  expect read_rules(
    each([declared, rule], [rule, declared], [rule, shown, declared])
  ) fails RuleError {
    place: Place { file: "use", line: 2 },
    message: "no detail rule declares {name}",
  }

  more = Source { file: "more", text: "detail {name}" }
  expect read_rules([declared, rule, shown, more]).declared_details.size == 2
}

test "a topic or a way of combining can't go by a declared detail that no finding could show" {
  rule = each(`topic t "T" when meter > 30`, "combine by meter")
  expect error_in("detail meter\n{rule}") == "2: no defect or remedy uses a detail named meter"
}

test "advice can't lose or repeat the remedy" {
  advice = each("must be seen to", `must be [{remedy}]`, `{remedy} {remedy}`, `{remedy} {when}`)
  expect error_in("severity A advise \"{advice}\"").starts_with("1: advice needs")
  expect error_in(`severity A judge "{remedy}"`) == "1: a verdict takes no details"
}

test "files share their names, and an error says which file it's in" {
  first = Source { file: "a", text: "remedy r \"x\"\ntopic t \"T\" when remedy is s" }
  expect read_rules([first, Source { file: "b", text: `remedy s "y"` }]).remedies.size == 2
  expect read_rules([first, Source { file: "b", text: `remedy r "y"` }]) fails RuleError {
    place: Place { file: "b", line: 1 },
    message: "remedy r was already given at a:1",
  }
}

test "a remedy may cover others that are declared later, or in another file" {
  found = read_rules([
    Source { file: "a", text: "remedy r \"x\" covers t,\n s, t\nremedy s \"y\"" },
    Source { file: "b", text: "remedy t \"z\"\n covers s" },
  ])
  expect found.covering.named == [[2, 1, 2], [], [1]]
}

test "a remedy can only cover remedies, and lists them last" {
  expect error_in("remedy r \"x\" covers\n bent,\n s\nremedy s \"y\"\ndefect bent say \"z\"")
    == "2: unknown remedy bent"
  expect error_in(each(`remedy r "x" covers`, `remedy r "x" covers s,`)) == "1: expected a remedy"
  expect error_in(`remedy r "x" covers s t`) == `1: expected nothing more, but found "t"`
  expect error_in(`remedy r covers s "x"`)
    == `1: expected some wording in quotes, but found "covers"`
}

test "a remedy that ends up covering itself is reported at a rule in the circle" {
  expect error_in(`remedy r "x" covers r`) == "1: a remedy can't cover itself, but r covers r"
  expect error_in("""
    remedy q "w" covers r
    remedy r "x" covers s
    remedy s "y" covers t
    remedy t "z" covers r
    """)
    == "2: a remedy can't cover itself, but r covers s covers t covers r"
}

test "a mistake in ordering or combining is reported" {
  expect error_in("order parts") == `1: expected topics or findings, but found "parts"`
  expect error_in("order topics") == "1: expected first, by or last"
  expect error_in("order topics first rig") == "1: unknown topic rig"
  expect error_in("order topics first a last a") == "1: a position for a was already given at a:1"
  expect error_in("order topics by part") == "1: topics go by severity or count, not part"
  expect error_in("order findings by size").starts_with("1: expected severity, part")
  expect error_in("combine by prat") == "1: no defect or remedy uses a detail named prat"
  expect error_in("combine by part up to 1")
    == `1: expected a whole number from 2 up, but found "1"`
  expect error_in("paragraphs up to 0") == `1: expected a whole number from 1 up, but found "0"`
}

test "a rule that's given twice is named as it was written" {
  (rule, name) = each(
    (`severity A judge "x"`, "severity A"),
    (`topic t "T"`, "topic t"),
    (`defect d say "x"`, "defect d"),
    (`part p "mast"`, "part p"),
    ("noun Shelf plural shelves", "noun shelf"),
    ("noun - plural dashes", "noun"),
    ("order topics by count", "order topics"),
    ("order findings by part", "order findings"),
    ("paragraphs up to 2", "paragraphs"),
  )
  expect error_in("{rule}\n{rule}") == "2: {name} was already given at a:1"
}

test "an undeclared detail is reported at its name, and an unknown one where its test or list ends" {
  rule =
    each("topic t \"T\" when meter\n is low\n and part is p", "combine by meter,\n part\n up to 2")
  expect error_in("{rule}\ndetail other") == "1: no detail rule declares meter"
  expect error_in(rule) == "2: no defect or remedy uses a detail named meter"
}

test "of several unknown names, the one that was used first is reported" {
  expect error_in(`topic t "T" when meter > 1 and defect is d`).ends_with("a detail named meter")
  expect error_in(`topic t "T" when defect is d and meter > 1`) == "1: unknown defect d"
}

// Each has an error that comes before those of the later ones, wherever in the file it is.
const wrong_rules: List<(Str, Str)> = [
  ("severity A", "expected advise or judge"),
  ("detail other", "no detail rule declares"),
  ("order topics first rig", "unknown topic"),
  (`defect d say "x" when raeding > 1 say "{reading}"`, "spelled almost alike"),
  (`remedy r "x" covers r`, "can't cover itself"),
  ("part a \"mizzen mast\"\npart b \"mast\"", "also fits"),
]

test "the checks across rules come after reading them all, and always in one order" {
  rest = wrong_rules[each(0..wrong_rules.size)..]
  expect error_in(rest.reversed().map(wrong => wrong.0).join("\n")).contains(rest[0].1)
}
