// Runs the real main on a simulated machine, for the tests in this folder.
import server/scenarios { CommandResult, run_command }
import ../main
import ../random_programs
import ../samples

const io_protocol: [u8] = embed "../../examples/io.protocol"
const f_protocol = `protocol F { new open -> o  state o { read -> o  close -> c }  final state c }`

// Runs the command on a new machine that has these files. Unless they take those names, it also has
// the shared protocols, in `lib`, `io.protocol` and `f.protocol`.
pub fn run_with(arguments: Str, files: [(Str, [u8])] = []) -> CommandResult {
  var result = CommandResult {}
  scenarios.run(main.main, autostart: false, () => {
    scenarios.write_file("lib", samples.library)
    scenarios.write_file("io.protocol", io_protocol)
    scenarios.write_file("f.protocol", f_protocol)
    for (name, contents) in files { scenarios.write_file(name, contents) }
    result = run_command(arguments)
  })

  result
}

// The client goes in the file that the arguments name last.
pub fn run_client(arguments: Str, client: Str) -> CommandResult {
  name = arguments.words().filter(word => not word.starts_with("--")).last()
    else panic("the arguments name the client")
  run_with(arguments, [(name, client)])
}

// A random program's files are named file0, file1 and so on.
pub fn run_sample(options: Str, sample: random_programs.Sample) -> CommandResult {
  names = List.filled_by(sample.texts.size, file => "file{file}")
  files = List.filled_by(names.size, file => (names[file][..], sample.texts[file].bytes))
  run_with("{options} {names.join(" ")}", files)
}

pub fn expect_output(arguments: Str, client: Str, exit_code: Int, output: Str) {
  expect run_client(arguments, client) == CommandResult { exit_code, stdout: "{output}\n" }
}
