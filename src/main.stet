// callorder [--summaries] FILE...
import cli
import io
import printf
import system
import ./analysis
import ./findings
import ./lower
import ./program
import ./report
import ./source
import ./summaries

const found_problems: u8 = 1
const bad_input: u8 = 2

// Checks that client programs use objects as their protocols say.
data Options {
  summaries: Bool,  // also print what each helper does to the states of its objects
  files: Files,     // files of protocols and clients, in any order
}

type Files = List<cli.File> where it.size > 0, "needs at least one file"

Options is cli.Cli { files as "FILE" }

fn run(options: Options, file_names: [Text]) -> u8 {
  graph = lower.build(program.parse(options.files.map(file => io.read_text(file.path()))))
  var analyzed = analysis.run(graph)
  found = findings.collect(analyzed)

  // The notes come first, since describing the summaries gives an object to every parameter.
  notes = report.unchecked_parameters(analyzed, file_names)
  helpers = if options.summaries { summaries.describe(edit analyzed, file_names) } else { "" }
  io.with_stdout(add => {
    add(helpers)
    for finding in found { add(report.finding(analyzed, finding, file_names)) }
    add(notes)
    add(report.verdict(found.size, graph.functions.size))
  })

  if found.is_empty() { 0 } else { found_problems }
}

fn main() -> u8 {
  options = cli.read<Options>("callorder") catch e { return cli.report(e) }
  file_names = options.files.map(file => printf.replace_control_chars(file.text()))
  run(options, file_names) catch failure {
    match failure {
      source.InputError(e) => io.report(
        bad_input,
        "{system.unquoted_line("{e.at.describe(file_names)}: error: {e.message}")}",
      )
      io.Error(e) => io.report(bad_input, "callorder: {e}")
    }
  }
}
