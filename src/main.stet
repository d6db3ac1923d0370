// fluent FINDINGS RULES...
//
// Exits with 1 if some findings are unhandled, 2 if there's no report, and 3 if output was lost.
import cli
import io
import system
import ./jottings
import ./layout
import ./ledger { RuleError }
import ./recommendations { Recommendations }
import ./report
import ./rule_reader { Source }
import ./tokens

// Turns a surveyor's findings into paragraphs, as the rule files direct.
data Options {
  findings: cli.FileOrDash,  // one finding on each line, or - for standard input
  rules: RuleFiles,          // the topics, phrasings and parts, in one file or several
  width: Size = 80,          // wrap paragraphs at this column, or 0 not to
  recommendations: Bool,     // list the jobs by number, and cite them in the report
  trace: Bool,               // after the report, link each clause to its findings
}

type RuleFiles = List<cli.File> where it.size > 0

Options is cli.Cli {
  findings as "FINDINGS",
  rules as "RULES",
  width as "-w --width",
  recommendations as "-r --recommendations",
  trace as "-t --trace"
}

data InputNotUtf8 {}

fn read_findings(file: cli.FileOrDash) -> Text {
  if file.path() is some(path) { return io.read_text(path) }
  io.read_stdin().into_text() else fail InputNotUtf8 {}
}

data Output { text: Text, unhandled_count: Size }

fn interpret(options: Options) -> Output {
  sources = options.rules.map(file => Source { file: file.text(), text: io.read_text(file.path()) })
  rules = rule_reader.read_rules(sources)
  lines = tokens.split_lines(read_findings(options.findings))
  composed = report.compose(rules, jottings.in_lines(lines))
  list: Recommendations? = if options.recommendations {
    recommendations.recommend(rules, composed)
  } else {
    none
  }

  var text = layout.report_text(rules, composed, list, options.width)
  if options.trace { text.add("\n{layout.trace_text(rules, composed, list)}") }
  Output { text, unhandled_count: composed.unhandled.size }
}

fn complain(exit_code: u8, message: Str) -> u8 {
  io.report(exit_code, "fluent: {system.unquoted_line(message)}")
}

fn main() -> u8 {
  options = cli.read<Options>("fluent") catch e { return cli.report(e) }
  output = interpret(options) catch e {
    return match e {
      RuleError(error) => complain(2, "{error.place.file}:{error.place.line}: {error.message}")
      InputNotUtf8(_) => complain(2, "standard input isn't UTF-8")
      io.Error(error) => complain(2, "{error.unquoted()}")
    }
  }

  io.with_stdout(add => add(output.text)) catch e {
    return complain(3, "the output is incomplete: {e}")
  }

  count = output.unhandled_count
  if count == 0 {
    0
  } else {
    complain(1, "{count.with_noun("finding is", "findings are")} unhandled")
  }
}
