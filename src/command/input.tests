// How the command reads its files, and what it refuses.
import server/scenarios { CommandResult }
import ./machine { expect_output, run_client, run_with }

test "a file whose lines end with just CR is checked like any other" with scenarios {
  client = "// A comment\rfn main() \{\r  let f = File.open()\r  return\r  f.close()\r}\r"
  output = """
    c:4:3: abandoned resource: the File may be left in state opened
      c:3:16: `File.open()` creates it in state opened
      c:3:7: `f` now refers to it
      c:4:3: `return` is reached
      c:4:3: `main` returns, and nothing refers to it any more

    Checked 1 function, and found 1 problem.
    """

  expect_output("lib c", client, 1, output)
}

test "a call means the function in its own file, whose lines may end with CR LF" with scenarios {
  one = "fn main() \{ finish(F.open()) }\nfn finish(f: F) \{ f.close() }\n"
  two = `
    // This file has its own finish.
    fn main() {
      let f = F.open()
      finish(f)
    }
    fn finish(f: F) { f.read() }
    `

  output = """
    two.client:5:1: abandoned resource: the F may be left in state o
      two.client:3:13: `F.open()` creates it in state o
      two.client:3:7: `f` now refers to it
      two.client:4:3: `finish()` leaves it in state o
      two.client:5:1: `main` returns, and nothing refers to it any more

    Checked 4 functions, and found 1 problem.
    """

  crlf = "{two}\n".replace("\n", "\r\n")
  expect run_with("one.client two.client f.protocol", [("one.client", one), ("two.client", crlf)])
    == CommandResult { exit_code: 1, stdout: "{output}\n" }
}

test "input that can't be read ends with 2" with scenarios {
  expect run_client("odd", "\n  $")
    == CommandResult { exit_code: 2, stderr: "odd:2:3: error: unexpected character `$`\n" }
  expect run_with("x")
    == CommandResult { exit_code: 2, stderr: "callorder: \"x\": no such file or folder\n" }
  expect run_with("binary", [("binary", [0xFF])]).exit_code == 2
  expect run_with("").exit_code == 2
  expect run_with("--help").stdout.contains("usage")
}

test "an arrow to a state that isn't declared is refused" with scenarios {
  protocol = `protocol F { new open -> o  state o { close -> shut }  final state c }`
  client = `fn main() { F.open().close() }`
  expect run_with("f.protocol good.client", [("f.protocol", protocol), ("good.client", client)])
    == CommandResult { exit_code: 2, stderr: "f.protocol:1:48: error: there's no state `shut`\n" }
}

test "whether a variable is assigned is judged without flags" with scenarios {
  client = `
    fn main(verbose) {
      let log: File
      if verbose { log = File.open("log") }
      if verbose { log.close() }
    }
    `

  expect run_client("io.protocol c", client) == CommandResult {
    exit_code: 2,
    stderr: "c:4:16: error: `log` may not have been assigned yet\n",
  }
}
