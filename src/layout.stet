// Lays a report out as plain text.
import printf
import unicode
import unicode/wrapping
import ./findings { Unhandled }
import ./prose { Mention, Written }
import ./report { Report }
import ./rules { Rules }

// Keeps what the surveyor's files hold from acting on a terminal.
fn safe(text: Str) -> Text { printf.replace_control_chars(text.replace("\t", " ")) }

fn heading(text: Str, underline: Str) -> Text {
  shown = safe(text)
  "{shown}\n{underline.repeat(unicode.display_width(shown))}\n"
}

fn paragraph_text(paragraph: [Written], width: Size) -> Text {
  text = safe(paragraph.map(written => written.text).join(" "))
  if width == 0 { return "{text}\n" }
  rows = wrapping.at_spaces(text, F64(width), word => F64(unicode.display_width(word)))
  "{rows.join("\n")}\n"
}

fn unhandled_text(unhandled: Unhandled) -> Text {
  Unhandled { jotting, reason } = unhandled
  "- Line {jotting.line}: {safe(jotting.text.trim())}\n  ({safe(reason)})\n"
}

// A width of 0 leaves each paragraph on one line.
pub fn report_text(report: Report, width: Size) -> Text {
  var blocks = List<Text>()
  if report.title is some(title) { blocks.push(heading(title, "=")) }
  for section in report.sections {
    blocks.push(heading(section.heading, "-"))
    for paragraph in section.paragraphs { blocks.push(paragraph_text(paragraph, width)) }
  }

  if not report.unhandled.is_empty() {
    blocks.push(heading("Unhandled findings", "-"))
    blocks.push(report.unhandled.map(each => unhandled_text(each)).join(""))
  }

  blocks.join("\n")
}

fn mention_text(rules: Rules, mention: Mention) -> Text {
  how = match mention.form {
    :first => "in full, as it's new to the section"
    :full => "in full, as no shorter name is clear"
    :short(name) => "by the short name \"{name.text}\""
    :pronoun => "by a pronoun"
  }

  "{rules.inventory.parts[mention.part].id} {how}"
}

fn clause_trace(rules: Rules, written: Written) -> Text {
  labels = written.clause.findings.map(finding => finding.label).join(", ")
  role = match written.clause.role {
    :states => "states {labels}"
    :judges(severity) => "judges {labels} as {rules.severities[severity].name}"
  }

  var text = "  {safe(role)}: {safe(written.text)}\n"
  for mention in written.mentions { text.add("      {safe(mention_text(rules, mention))}\n") }
  text
}

// Lists each clause with the findings that it expresses, and how it mentions each part.
pub fn trace_text(rules: Rules, report: Report) -> Text {
  var blocks: List<Text> = [heading("Trace", "-")]
  for section in report.sections {
    for index, paragraph in section.paragraphs {
      clauses = paragraph.map(written => clause_trace(rules, written)).join("")
      blocks.push("{safe(section.heading)}, paragraph {index + 1}\n{clauses}")
    }
  }

  blocks.join("\n")
}
