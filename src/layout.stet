// Lays a report out as plain text.
import printf
import unicode
import unicode/wrapping
import ./findings { Unhandled }
import ./prose { Written }
import ./report { Report }

// Keeps what the surveyor's files hold from acting on a terminal.
fn safe(text: Str) -> Text { printf.replace_control_chars(text.replace("\t", " ")) }

fn heading(text: Str, underline: Str) -> Text {
  shown = safe(text)
  "{shown}\n{underline.repeat(unicode.display_width(shown))}\n"
}

fn paragraph_text(paragraph: [Written], width: Size) -> Text {
  text = safe(paragraph.map(written => written.text).join(" "))
  if width == 0 { return "{text}\n" }
  rows = wrapping.at_spaces(text, F64(width), word => F64(unicode.display_width(word)))
  "{rows.join("\n")}\n"
}

fn unhandled_text(unhandled: Unhandled) -> Text {
  Unhandled { jotting, reason } = unhandled
  "- Line {jotting.line}: {safe(jotting.text.trim())}\n  ({safe(reason)})\n"
}

// A width of 0 leaves each paragraph on one line.
pub fn report_text(report: Report, width: Size) -> Text {
  var blocks = List<Text>()
  if report.title is some(title) { blocks.push(heading(title, "=")) }
  for section in report.sections {
    blocks.push(heading(section.heading, "-"))
    for paragraph in section.paragraphs { blocks.push(paragraph_text(paragraph, width)) }
  }

  if not report.unhandled.is_empty() {
    blocks.push(heading("Unhandled findings", "-"))
    blocks.push(report.unhandled.map(each => unhandled_text(each)).join(""))
  }

  blocks.join("\n")
}
