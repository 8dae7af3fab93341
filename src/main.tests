// These tests run the real main on a simulated machine.
import server/scenarios { CommandResult, run_command }

test "input that can't be read ends with 2" with scenarios {
  scenarios.run(main, autostart: false, files: [("odd", "\n  $"), ("binary", [0xFF])], () => {
    expect run_command("odd")
      == CommandResult { exit_code: 2, stderr: "odd:2:3: error: unexpected character `$`\n" }
    expect run_command("x")
      == CommandResult { exit_code: 2, stderr: "callorder: \"x\": no such file or folder\n" }
    expect run_command("binary").exit_code == 2
    expect run_command("").exit_code == 2
    expect run_command("--help").stdout.contains("usage")
  })
}
