import ./outline
import ./samples

// The findings as one passage. A part is shown by its id.
fn passage_text(lines: [Text]) -> Text {
  found = samples.rules_with("combine by severity")
  passages = outline.arrange(found, samples.expressed(found, lines))
    .flat_map(section => section.paragraphs.flat_map(each => each))
  [passage] = passages else panic("the findings should make one passage")
  var turns = Turns.new(), text = ""
  for clause in of_passage(found, passage, edit turns) {
    if not text.is_empty() { text.add("{clause.joiner.mark} {clause.joiner.word}") }
    ids = clause.subject.map(part => found.inventory.parts[part].id)
    if not ids.is_empty() { text.add("{ids.join("+")} ") }
    text.add(
      punctuation.render(clause.predicate, clause.is_plural, part => found.inventory.parts[part].id)
    )
  }

  text
}

test "a part's defects share its subject, and lone adjectives share their verb" {
  expect passage_text(["mast bent B clean", "mast rusty B clean"])
    == "mast is bent and rusty, and should be cleaned soon"
  expect passage_text(["mast leaking C", "mast bent C", "mast rusty C", "mast cracked C"])
    == "mast is bent, rusty and cracked, and leaks. these are cosmetic"
  expect passage_text(["bolts leaking C", "bolts rusty C"])
    == "bolts are rusty and leak. these are cosmetic"
}

test "a qualifier doesn't spread from one finding to another" {
  expect passage_text(["mast bent C degree=badly", "mast rusty C"])
    == "mast is rusty and is badly bent. these are cosmetic"
  expect passage_text(["mast rusty C", "mast bent C where=top"])
    == "mast is rusty and is bent at top. these are cosmetic"
}

test "parts share a statement only if the same is said of each" {
  expect passage_text(["mast bent C", "boom bent C"]) == "mast+boom are bent. this is cosmetic"
  expect passage_text(["mast bent C", "boom rusty C", "boom bent C", "mast rusty C"])
    == "mast+boom are bent and rusty. these are cosmetic"
  expect passage_text(["mast bent C", "boom bent C", "boom rusty C"])
    == "mast is bent. boom is bent and rusty. these are cosmetic"
  expect passage_text(["mast bent C where=top", "boom bent C"])
    == "mast is bent at top, and boom is bent. these are cosmetic"
}

test "parts share advice only if they have the same remedies" {
  expect passage_text([
    "mast bent B replace",
    "boom rusty B replace",
    "port-plate leaking B replace",
  ])
    == "mast is bent, boom is rusty, and port-plate leaks. mast+boom+port-plate should be replaced soon"
  expect passage_text(["mast bent B replace", "boom bent B clean"])
    == "mast+boom are bent. mast should be replaced soon. boom should be cleaned soon"
  expect passage_text(["hose rusty B clean", "hose leaking B secure"])
    == "hose is rusty and leaks. hose should be cleaned and secured soon"
  expect passage_text(["hose rusty B secure to=@mast", "hose leaking B secure to=@mast"])
    == "hose is rusty and leaks. hose should be secured to mast soon"
}

test "advice after a long statement has its own sentence" {
  expect passage_text([`mast bent B replace where="the heel, just above the step"`])
    == "mast is bent at the heel, just above the step. mast should be replaced soon"
}

test "a finding that was noted twice is said once" {
  expect passage_text(["mast bent B clean", "mast bent B clean"])
    == "mast is bent, and should be cleaned soon"
}
