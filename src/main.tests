// These tests run the real main on a simulated machine.
import server/scenarios { CommandResult, run_command }
import ./samples

// Runs the command on the shared protocols and a client, which is in the file `c`.
fn expect_output(client: Str, exit_code: Int, output: Str) {
  scenarios.run(main, autostart: false, files: [("lib", samples.library), ("c", client)], () => {
    expect run_command("lib c") == CommandResult { exit_code, stdout: "{output}\n" }
  })
}

test "a correct client ends with 0" with scenarios {
  expect_output(
    `fn main() { File.open("a").close() }`,
    0,
    "Checked 1 function, and found no problems.",
  )
}

test "each report has a path from the object's creation" with scenarios {
  client = `
    fn main() {
      let f = File.open("a")
      let g = f
      g.write("text")
      g.close()
      f.read()
    }
    `

  output = """
    c:4:5: abandoned resource: the File may be left in state broken
      c:2:16: `File.open()` creates it in state opened
      c:2:7: `f` now refers to it
      c:3:7: `g` now refers to it
      c:4:5: `g.write()` throws, and takes it from opened to broken
      c:4:5: the error leaves `main`, and nothing refers to it any more

    c:6:5: illegal call: `f.read()` when the File may be in state closed
      c:2:16: `File.open()` creates it in state opened
      c:2:7: `f` now refers to it
      c:3:7: `g` now refers to it
      c:4:5: `g.write()` leaves it in state opened
      c:5:5: `g.close()` takes it from opened to closed
      c:6:5: `f.read()` needs state opened

    Checked 1 function, and found 2 problems.
    """

  expect_output(client, 1, output)
}

test "input that can't be read ends with 2" with scenarios {
  scenarios.run(main, autostart: false, files: [("odd", "\n  $"), ("binary", [0xFF])], () => {
    expect run_command("odd")
      == CommandResult { exit_code: 2, stderr: "odd:2:3: error: unexpected character `$`\n" }
    expect run_command("x")
      == CommandResult { exit_code: 2, stderr: "callorder: \"x\": no such file or folder\n" }
    expect run_command("binary").exit_code == 2
    expect run_command("").exit_code == 2
    expect run_command("--help").stdout.contains("usage")
  })
}
