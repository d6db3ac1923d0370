// Lays a report out as plain text.
import printf
import unicode
import unicode/wrapping
import ./findings { Unhandled }
import ./prose { Mention, Written }
import ./recommendations { Job, Number, Recommendations }
import ./report { Report }
import ./rules { Rules }

// Keeps what the surveyor's files hold from acting on a terminal.
fn safe(text: Str) -> Text { printf.replace_control_chars(text.replace("\t", " ")) }

fn heading(text: Str, underline: Str) -> Text {
  shown = safe(text)
  "{shown}\n{underline.repeat(unicode.display_width(shown))}\n"
}

// The label stays with the first word, and later lines are indented to where that begins.
fn wrap(text: Str, width: Size, label: Str = "") -> Text {
  (opening, words) = (safe(label), safe(text))
  if width == 0 { return "{opening}{words}\n" }
  indent = unicode.display_width(opening)
  rows = wrapping.at_spaces(words, F64(width - indent), word => F64(unicode.display_width(word)))
  "{opening}{rows.join("\n{" ".repeat(indent)}")}\n"
}

fn number_text(rules: Rules, number: Number) -> Text {
  "{rules.severities[number.severity].name}.{number.count}"
}

// Advice always ends its sentence, so its reference follows the full stop.
fn clause_text(rules: Rules, written: Written, list: Recommendations?) -> Text {
  given = list else return written.text
  numbers = given.cited_by(written.clause).map(number => number_text(rules, number))
  if numbers.is_empty() { written.text } else { "{written.text} [{numbers.join(", ")}]" }
}

fn job_text(rules: Rules, job: Job, width: Size) -> Text {
  text = job.paragraph.map(written => written.text).join(" ")
  wrap(text, width, label: "{number_text(rules, job.number)} ")
}

fn list_blocks(rules: Rules, jobs: [Job], has_unhandled: Bool, width: Size) -> List<Text> {
  var blocks: List<Text> = [heading("Recommendations", "-")]
  if has_unhandled {
    blocks.push(wrap("This list may be incomplete, as some findings are unhandled.", width))
  } else if jobs.is_empty() {
    blocks.push(wrap("None.", width))
  }

  for alike in jobs.chunks_by(job => job.number.severity) {
    severity = rules.severities[alike[0].number.severity]
    title = severity.heading else "Severity {severity.name}"
    blocks.push("{safe(title)}\n{alike.map(job => job_text(rules, job, width)).join("")}")
  }

  blocks
}

fn unhandled_text(unhandled: Unhandled) -> Text {
  Unhandled { jotting, reason } = unhandled
  "- Line {jotting.line}: {safe(jotting.text.trim())}\n  ({safe(reason)})\n"
}

// A width of 0 leaves each paragraph on one line.
pub fn report_text(rules: Rules, report: Report, list: Recommendations?, width: Size) -> Text {
  var blocks = List<Text>()
  if report.title is some(title) { blocks.push(heading(title, "=")) }
  for section in report.sections {
    blocks.push(heading(section.heading, "-"))
    for paragraph in section.paragraphs {
      blocks.push(
        wrap(paragraph.map(written => clause_text(rules, written, list)).join(" "), width)
      )
    }
  }

  has_unhandled = not report.unhandled.is_empty()
  if list is some(given) {
    blocks.append(list_blocks(rules, given.jobs, has_unhandled, width))
  }

  if has_unhandled {
    blocks.push(heading("Unhandled findings", "-"))
    blocks.push(report.unhandled.map(each => unhandled_text(each)).join(""))
  }

  blocks.join("\n")
}

fn mention_text(rules: Rules, mention: Mention) -> Text {
  how = match mention.form {
    :first => "in full, as it's new to the section"
    :full => "in full, as no shorter name is clear"
    :short(name) => "by the short name \"{name.text}\""
    :pronoun => "by a pronoun"
  }

  "{rules.inventory.parts[mention.part].id} {how}"
}

fn clause_trace(rules: Rules, written: Written, list: Recommendations?) -> Text {
  labels = written.clause.findings.map(finding => finding.label).join(", ")
  role = match written.clause.role {
    :states => "states {labels}"
    :judges(severity) => "judges {labels} as {rules.severities[severity].name}"
  }

  var text = "  {safe(role)}: {safe(clause_text(rules, written, list))}\n"
  for mention in written.mentions { text.add("      {safe(mention_text(rules, mention))}\n") }
  text
}

// A job doesn't cite itself.
fn job_trace(rules: Rules, job: Job) -> Text {
  clauses = job.paragraph.map(written => clause_trace(rules, written, none)).join("")
  "Recommendation {safe(number_text(rules, job.number))}\n{clauses}"
}

// Lists each clause with the findings that it expresses, and how it mentions each part.
pub fn trace_text(rules: Rules, report: Report, list: Recommendations?) -> Text {
  var blocks: List<Text> = [heading("Trace", "-")]
  for section in report.sections {
    for index, paragraph in section.paragraphs {
      clauses = paragraph.map(written => clause_trace(rules, written, list)).join("")
      blocks.push("{safe(section.heading)}, paragraph {index + 1}\n{clauses}")
    }
  }

  if list is some(given) {
    for job in given.jobs { blocks.push(job_trace(rules, job)) }
  }

  blocks.join("\n")
}
