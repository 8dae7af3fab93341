// callorder [--short] [--summaries] FILE...
import cli
import io
import printf
import system
import ./analysis { Analysis }
import ./findings { Finding }
import ./lower
import ./program
import ./report
import ./source
import ./summaries

const found_problems: u8 = 1
const bad_input: u8 = 2

// Checks that client programs use objects as their protocols say.
data Options {
  short: Bool,      // leave the steps inside helpers out of each path
  summaries: Bool,  // also print what each helper does to the states of its objects
  files: Files,     // files of protocols and clients, in any order
}

type Files = List<cli.File> where it.size > 0, "needs at least one file"

Options is cli.Cli { files as "FILE" }

fn run(options: Options, file_names: [Text]) -> u8 {
  // The findings are those of a whole walk. They're all printed, and they decide the exit code.
  claim before analysis.run(graph, _) {
    last lower.build returned built and identical(built, graph)
  }

  claim before findings.collect(analyzed) {
    last analysis.run returned walked and identical(walked, analyzed)
  }

  claim if succeeds {
    any findings.collect(_) returned collected {
      print(found: collected) returned _ and result == if collected.is_empty() { 0 } else { 1 }
    }
  }

  declared = program.parse(options.files.map(file => io.read_text(file.path())))
  graph = lower.build(declared)
  var analyzed = analysis.run(graph)
  var found = findings.collect(analyzed)

  // Leaving paths out can change which aliases are merged, and so add a false report. A walk that
  // ignores the flags misses nothing either, so the program is right if that one finds no fault.
  if not found.is_empty() and analyzed.has_merged_aliases() {
    plain_graph = lower.build(declared, follows_flags: false)
    if plain_graph.nodes != graph.nodes {
      found_anyway = findings.collect(analysis.run(plain_graph))
      if found_anyway.is_empty() { found = found_anyway }
    }
  }

  // The notes come first, since describing the summaries gives an object to every parameter.
  notes = report.unchecked_parameters(analyzed, file_names)
  helpers = if options.summaries { summaries.describe(edit analyzed, file_names) } else { "" }
  verdict = report.verdict(found.size, graph.functions.size)
  print(analyzed, found, file_names, options.short, opening: helpers, closing: notes + verdict)
  if found.is_empty() { 0 } else { found_problems }
}

fn print(
  analyzed: Analysis,
  found: [Finding],
  file_names: [Text],
  is_short: Bool,
  opening: Str,
  closing: Str,
) {
  claim if succeeds {
    io.printed()
      == opening.bytes
        + found.flat_map(each => report.finding(analyzed, each, file_names, is_short).bytes)
        + closing.bytes
  }

  io.with_stdout(add => {
    add(opening)
    for each in found { add(report.finding(analyzed, each, file_names, is_short)) }
    add(closing)
  })
}

fn main() -> u8 {
  // A valid command line always leads to a check, which sets the exit code.
  claim after cli.read<Options>(_, _, _, _, _) returned _ { run called }
  claim every run(_, _) returned code { result == code }
  claim if run failed { result == 2 }

  options = cli.read<Options>("callorder") catch e { return cli.report(e) }
  file_names = options.files.map(file => printf.replace_control_chars(file.text()))
  run(options, file_names) catch failure {
    match failure {
      source.InputError(e) => io.report(
        bad_input,
        "{system.unquoted_line("{e.at.describe(file_names)}: error: {e.message}")}",
      )
      io.Error(e) => io.report(bad_input, "callorder: {e}")
    }
  }
}
