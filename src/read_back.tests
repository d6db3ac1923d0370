// Prints generated surveys, and checks that a reader gets back the findings that went in.
import random
import ./boats { Thing }
import ./human_reader { Level, Reader, Reading }
import ./layout
import ./list_model { expected_jobs, told_alone, with_reference }
import ./recommendations
import ./report { Report }
import ./rules { Rules }
import ./samples { Survey }
import ./surveys { Expected, Noted, Setting, any_noted, rules_for }
import ./trace_reader { Paragraph, Trace, read_trace }

// What a reader finds in the body, and the lines that are listed as unhandled.
data Found { paragraphs: List<Paragraph>, readings: List<Reading>, unhandled: List<Int> }

fn read_report(boat: [Thing], text: Str, width: Int) -> Found {
  var reader = Reader(boat), paragraphs = List<Paragraph>(), unhandled = List<Int>()
  var heading = "", number = 0
  for block in text.split_text("\n\n") {
    rows = block.lines()
    if rows is [title, underline] and underline.starts_with("---") {
      reader.begin_section()
      heading = title
      number = 0
    } else if heading == "Unhandled findings" {
      for row in rows {
        rest = row.strip_prefix("- Line ") else continue
        unhandled.push(rest.cut(':').0.to_int() else panic("a line number comes next"))
      }
    } else if not rows.is_empty() {
      expect if width == 0 {
        rows.size == 1
      } else {
        rows.all(row => row.size <= width or not row.has(' '))
      }

      number += 1
      paragraphs.push(Paragraph { place: "{heading}, paragraph {number}", text: rows.join(" ") })
      reader.read_paragraph(rows.join(" "))
    }
  }

  Found { paragraphs, readings: reader.readings, unhandled }
}

fn check_findings(found: Found, notes: [Expected]) {
  var faults = List<(Text, Level)>(), cures = Set<(Text, Level)>(), unhandled = List<Int>()
  for index, note in notes {
    if not note.is_handled {
      unhandled.push(index + 1)
      continue
    }

    faults.push((note.fault, note.level))
    if note.cure is some(cure) { cures.add((cure, note.level)) }
  }

  var faults_read = List<(Text, Level)>(), cures_read = Set<(Text, Level)>()
  for reading in found.readings {
    level = reading.level else continue
    for fault in reading.faults { faults_read.push((fault, level)) }
    for cure in reading.cures { cures_read.add((cure, level)) }
  }

  expect found.unhandled == unhandled
  expect faults_read.size == faults.size and Set.of(faults_read) == Set.of(faults)
  expect cures_read == cures
}

// The trace has the report's own words, and links each clause to just what the reader found in it.
fn check_trace(printed: Trace, found: Found, notes: [Expected]) {
  expect printed.paragraphs == found.paragraphs
  expect printed.links.size == found.readings.size

  var roles = List.filled(notes.size, List<Level?>())
  for at, link in printed.links {
    reading = found.readings[at]
    linked = link.labels.map(label => notes[label - 1])
    expect link.level == reading.level
    expect link.mentions.sorted() == reading.mentions.sorted()
    expect Set.of(linked.map(note => note.fault)) == reading.faults
    if link.level is not none {
      expect Set.of(linked.filter_map(note => note.cure)) == reading.cures
    }

    for label in link.labels { roles[label - 1].push(link.level) }
  }

  for index, note in notes {
    expect roles[index] == if note.is_handled { [none, note.level] } else { [] }
  }
}

fn words_in(text: Str) -> List<Text> { text.words().map(word => copy word) }

// The list is what the model says, and the rest is the plain report with its references.
fn check_list(rules: Rules, merging: Rules, composed: Report, notes: [Expected], setting: Setting) {
  plain = layout.report_text(rules, composed, none, setting.width)
  body = read_trace(layout.trace_text(rules, composed, none))
  jobs = expected_jobs(body, notes, setting)

  var links = body.links.map(link => with_reference(link, jobs))
  var places = body.paragraphs.map(paragraph => paragraph.place), listed = ""
  if notes.any(note => not note.is_handled) {
    listed = "This list may be incomplete, as some findings are unhandled."
  } else if jobs.is_empty() {
    listed = "None."
  }

  for job in jobs {
    alone = told_alone(job, notes, merging)
    [paragraph] = alone.paragraphs else panic("a passage is one paragraph")
    if job.count == 1 { listed.add(" Severity {job.work.level.name.upper_ascii()}") }
    listed.add(" {job.number()} {paragraph.text}")
    places.push("Recommendation {job.number()}")
    links.extend(alone.links)
  }

  list = recommendations.recommend(rules, composed)
  traced = read_trace(layout.trace_text(rules, composed, list))
  expect traced.links == links
  expect traced.paragraphs.map(paragraph => paragraph.place) == places

  printed = layout.report_text(rules, composed, list, setting.width)
  (cited, some(rest)) =
    printed.cut_text("Recommendations\n---------------\n") else panic("there's a list")
  (list_text, unhandled) = rest.cut_text("Unhandled findings\n")
  (plain_body, plain_unhandled) = plain.cut_text("Unhandled findings\n")
  expect words_in(list_text) == words_in(listed) and unhandled == plain_unhandled
  expect words_in(cited).filter(word => not word.starts_with("[") and not is_number(word))
    == words_in(plain_body)

  // Each reference is printed where the trace has it.
  paragraphs =
    cited.split_text("\n\n").filter(block => not block.is_empty() and not block.contains("\n---"))
  expect paragraphs.map(block => block.replace("\n", " "))
    == traced.paragraphs[..body.paragraphs.size].map(each => each.text)

  // A row is too long only if it has one word, besides any number.
  for row in "{cited}{list_text}".lines() {
    if setting.width == 0 or row.size <= setting.width or row.starts_with("Severity ") { continue }
    words = words_in(row)
    expect words.size == 1 or (words.size == 2 and jobs.any(job => job.number() == words[0]))
  }
}

fn is_number(word: Str) -> Bool { ["A.", "B.", "C."].any(start => word.starts_with(start)) }

fn printed_plainly(rules: Rules, composed: Report, width: Size) -> Text {
  layout.report_text(rules, composed, none, width) + layout.trace_text(rules, composed, none)
}

fn check_reads_back(generated: [Noted], setting: Setting) {
  boat = setting.boat_seed.map(seed => boats.generate(seed)) else boats.sample
  combining = setting.combining.map(each => each.rule).join("\n")
  rules = rules_for(boat, setting, combining)

  // A repeat may be merged with the original or not, so the words alone can't count it.
  var seen = Set<(Text, Level)>()
  notes = generated
    .map(noted => noted.expected(boat))
    .filter(note => not note.is_handled or seen.add((note.fault, note.level)))

  lines = notes.map(note => note.line())
  composed = Survey(rules, lines).report
  found = read_report(boat, layout.report_text(rules, composed, none, setting.width), setting.width)
  check_findings(found, notes)
  check_trace(read_trace(layout.trace_text(rules, composed, none)), found, notes)

  // Without the list, `covers` changes neither the report nor the trace.
  uncovered = rules_for(boat, Setting { ..setting, covers: :nothing }, combining)
  expect printed_plainly(uncovered, Survey(uncovered, lines).report, setting.width)
    == printed_plainly(rules, composed, setting.width)

  merging = rules_for(boat, setting, "topic all \"All\"\ncombine by severity")
  check_list(rules, merging, composed, notes, setting)
}

test "a reader gets back the findings that went in" (notes: List<Noted>, setting: Setting) {
  set_time_limit(120s)
  check_reads_back(notes, setting)
}

// Generated lists are short, and it takes a crowded section to put the names under pressure.
test "a reader gets back a crowded survey" (seed: u64, setting: Setting) {
  set_time_limit(120s)
  var rng = random.new(seed), notes = List<Noted>()
  for _ in 0..5 + rng.below(75) { notes.push(any_noted(edit rng)) }
  check_reads_back(notes, setting)
}
