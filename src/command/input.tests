// How the command reads its files, and what it refuses.
import server/scenarios { CommandResult }
import ./machine { expect_output, run_client, run_with }

test "a file whose lines end with just CR is checked like any other" with scenarios {
  client = "// A comment\rfn main() \{\r  let f = File.open()\r  return\r  f.close()\r}\r"
  output = """
    c:4:3: abandoned resource: the File may be left in state opened
      c:3:16: `File.open()` creates it in state opened
      c:3:7: `f` now refers to it
      c:4:3: `return` is reached
      c:4:3: `main` returns, and nothing refers to it any more

    Checked 1 function, and found 1 problem.
    """

  expect_output("lib c", client, 1, output)
}

test "input that can't be read ends with 2" with scenarios {
  expect run_client("odd", "\n  $")
    == CommandResult { exit_code: 2, stderr: "odd:2:3: error: unexpected character `$`\n" }
  expect run_with("x")
    == CommandResult { exit_code: 2, stderr: "callorder: \"x\": no such file or folder\n" }
  expect run_with("binary", [("binary", [0xFF])]).exit_code == 2
  expect run_with("").exit_code == 2
  expect run_with("--help").stdout.contains("usage")
}

test "whether a variable is assigned is judged without flags" with scenarios {
  client = `
    fn main(verbose) {
      let log: File
      if verbose { log = File.open("log") }
      if verbose { log.close() }
    }
    `

  expect run_client("io.protocol c", client) == CommandResult {
    exit_code: 2,
    stderr: "c:4:16: error: `log` may not have been assigned yet\n",
  }
}
