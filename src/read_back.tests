// Prints generated surveys, and checks that a reader gets back the findings that went in.
import random
import ./boats { Thing }
import ./human_reader { Level, Reader, Reading }
import ./list_model { ExpectedList }
import ./samples { Survey }
import ./surveys { Expected, Noted, Setting, any_noted, rules_for }
import ./trace_reader { Paragraph, Trace, read_trace }

// What a reader finds in the body, and the lines that are listed as unhandled.
data Found { paragraphs: List<Paragraph>, readings: List<Reading>, unhandled: List<Int> }

fn read_report(boat: [Thing], text: Str, width: Int) -> Found {
  var reader = Reader(boat), paragraphs = List<Paragraph>(), unhandled = List<Int>()
  var heading = "", number = 0
  for block in text.split_text("\n\n") {
    rows = block.lines()
    if rows is [title, underline] and underline.starts_with("---") {
      reader.begin_section()
      heading = title
      number = 0
    } else if heading == "Unhandled findings" {
      for row in rows {
        rest = row.strip_prefix("- Line ") else continue
        unhandled.push(rest.cut(':').0.to_int() else panic("a line number comes next"))
      }
    } else if not rows.is_empty() {
      expect if width == 0 {
        rows.size == 1
      } else {
        rows.all(row => row.size <= width or not row.has(' '))
      }

      number += 1
      paragraphs.push(Paragraph { place: "{heading}, paragraph {number}", text: rows.join(" ") })
      reader.read_paragraph(rows.join(" "))
    }
  }

  Found { paragraphs, readings: reader.readings, unhandled }
}

fn check_findings(found: Found, notes: [Expected]) {
  var faults = List<(Text, Level)>(), cures = Set<(Text, Level)>(), unhandled = List<Int>()
  for index, note in notes {
    if not note.is_handled {
      unhandled.push(index + 1)
      continue
    }

    faults.push((note.fault, note.level))
    if note.cure is some(cure) { cures.add((cure, note.level)) }
  }

  var faults_read = List<(Text, Level)>(), cures_read = Set<(Text, Level)>()
  for reading in found.readings {
    level = reading.level else continue
    for fault in reading.faults { faults_read.push((fault, level)) }
    for cure in reading.cures { cures_read.add((cure, level)) }
  }

  expect found.unhandled == unhandled
  expect faults_read.size == faults.size and Set.of(faults_read) == Set.of(faults)
  expect cures_read == cures
}

// The trace has the report's own words, and links each clause to just what the reader found in it.
fn check_trace(printed: Trace, found: Found, notes: [Expected]) {
  expect printed.paragraphs == found.paragraphs
  expect printed.links.size == found.readings.size

  var roles = List.filled(notes.size, List<Level?>())
  for at, link in printed.links {
    reading = found.readings[at]
    linked = link.labels.map(label => notes[label - 1])
    expect link.level == reading.level
    expect link.mentions.sorted() == reading.mentions.sorted()
    expect Set.of(linked.map(note => note.fault)) == reading.faults
    if link.level is not none {
      expect Set.of(linked.filter_map(note => note.cure)) == reading.cures
    }

    for label in link.labels { roles[label - 1].push(link.level) }
  }

  for index, note in notes {
    expect roles[index] == if note.is_handled { [none, note.level] } else { [] }
  }
}

fn words_in(text: Str) -> List<Text> { text.words().map(word => copy word) }

// A report that was printed with the list, cut at the last two headings.
data Listed { body: Text, list: Text, unhandled: Text? }

fn cut_at_list(printed: Str) -> Listed {
  (body, some(rest)) =
    printed.cut_text("Recommendations\n---------------\n") else panic("there's a list")
  (list, unhandled) = rest.cut_text("Unhandled findings\n")
  Listed { body, list, unhandled }
}

fn check_matches_model(listed: Listed, traced: Trace, expected: ExpectedList) {
  expect words_in(listed.list) == words_in(expected.text)
  expect traced.links == expected.links
  expect traced.paragraphs.map(paragraph => paragraph.place) == expected.places
}

fn is_in_reference(word: Str) -> Bool {
  ["[", "A.", "B.", "C."].any(start => word.starts_with(start))
}

// Apart from the list and the references, the report is the one that's printed without them.
fn check_rest_is_unchanged(listed: Listed, plain: Str) {
  (body, unhandled) = plain.cut_text("Unhandled findings\n")
  expect words_in(listed.body).filter(word => not is_in_reference(word)) == words_in(body)
  expect listed.unhandled == unhandled
}

// Each reference is printed where the trace has it.
fn check_references(body: Str, traced: [Paragraph]) {
  paragraphs =
    body.split_text("\n\n").filter(block => not block.is_empty() and not block.contains("\n---"))
  expect paragraphs.map(block => block.replace("\n", " ")) == traced.map(each => each.text)
}

// A row is too long only if it has one word, besides any job's number.
fn check_wrapping(listed: Listed, numbers: [Text], width: Size) {
  for row in "{listed.body}{listed.list}".lines() {
    if width == 0 or row.size <= width or row.starts_with("Severity ") { continue }
    words = words_in(row)
    expect words.size == 1 or (words.size == 2 and numbers.has(words[0]))
  }
}

fn check_reads_back(generated: [Noted], setting: Setting) {
  boat = setting.boat_seed.map(seed => boats.generate(seed)) else boats.sample
  combining = setting.combining.map(each => each.rule).join("\n")

  // A repeat may be merged with the original or not, so the words alone can't count it.
  var seen = Set<(Text, Level)>()
  notes = generated
    .map(noted => noted.expected(boat))
    .filter(note => not note.is_handled or seen.add((note.fault, note.level)))

  lines = notes.map(note => note.line())
  survey = Survey(rules_for(boat, setting, combining), lines)
  (plain, plain_trace) = (survey.printed(setting.width), survey.traced())
  (found, body) = (read_report(boat, plain, setting.width), read_trace(plain_trace))
  check_findings(found, notes)
  check_trace(body, found, notes)

  // Without the list, `covers` changes neither the report nor the trace.
  uncovered = Survey(rules_for(boat, Setting { ..setting, covers: :nothing }, combining), lines)
  expect uncovered.printed(setting.width) == plain and uncovered.traced() == plain_trace

  list = survey.list()
  (listed, traced) =
    (cut_at_list(survey.printed(setting.width, list)), read_trace(survey.traced(list)))
  expected = list_model.expected_list(body, boat, notes, setting)
  check_matches_model(listed, traced, expected)
  check_rest_is_unchanged(listed, plain)
  check_references(listed.body, traced.paragraphs[..body.paragraphs.size])
  check_wrapping(listed, expected.numbers, setting.width)
}

test "a reader gets back the findings that went in" (notes: List<Noted>, setting: Setting) {
  set_time_limit(120s)
  check_reads_back(notes, setting)
}

// Generated lists are short, and it takes a crowded section to put the names under pressure.
test "a reader gets back a crowded survey" (seed: u64, setting: Setting) {
  set_time_limit(120s)
  var rng = random.new(seed), notes = List<Noted>()
  for _ in 0..5 + rng.below(75) { notes.push(any_noted(edit rng)) }
  check_reads_back(notes, setting)
}
