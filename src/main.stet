// fluent FINDINGS RULES...
//
// Exits with 1 if some findings are unhandled, 2 if there's no report, and 3 if output was lost.
import cli
import io
import system
import ./jottings
import ./layout
import ./report { Report }
import ./rule_reader { RuleError, Source }
import ./tokens

// Turns a surveyor's findings into paragraphs, as the rule files direct.
data Options {
  findings: cli.FileOrDash,  // one finding on each line, or - for standard input
  rules: RuleFiles,          // the topics, phrasings and parts, in one file or several
  width: Size = 80,          // wrap paragraphs at this column, or 0 not to
}

type RuleFiles = List<cli.File> where it.size > 0

Options is cli.Cli {
  findings as "FINDINGS", rules as "RULES", width as "-w --width"
}

data InputNotUtf8 {}

fn read_findings(file: cli.FileOrDash) -> Text {
  if file.path() is some(path) { return io.read_text(path) }
  io.read_stdin().into_text() else fail InputNotUtf8 {}
}

fn compose(options: Options) -> Report {
  sources = options.rules.map(file => Source { file: file.text(), text: io.read_text(file.path()) })
  rules = rule_reader.read_rules(sources)
  lines = tokens.split_lines(read_findings(options.findings))
  report.compose(rules, jottings.in_lines(lines))
}

fn complain(exit_code: u8, message: Str) -> u8 {
  io.report(exit_code, "fluent: {system.unquoted_line(message)}")
}

fn main() -> u8 {
  options = cli.read<Options>("fluent") catch e { return cli.report(e) }
  composed = compose(options) catch e {
    return match e {
      RuleError(error) => complain(2, "{error.place.file}:{error.place.line}: {error.message}")
      InputNotUtf8(_) => complain(2, "standard input isn't UTF-8")
      io.Error(error) => complain(2, "{error.unquoted()}")
    }
  }

  text = layout.report_text(composed, options.width)
  io.with_stdout(add => add(text)) catch e { return complain(3, "the output is incomplete: {e}") }

  count = composed.unhandled.size
  if count == 0 {
    0
  } else {
    complain(1, "{count.with_noun("finding is", "findings are")} unhandled")
  }
}
