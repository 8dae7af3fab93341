// Which problems the command prints, and how it exits.
import server/scenarios { CommandResult }
import ../model
import ../random_programs { Style }
import ./machine { expect_output, run_sample, run_with }

test "a correct client ends with 0" with scenarios {
  expect_output(
    "lib c",
    `fn main() { File.open("a").close() }`,
    0,
    "Checked 1 function, and found no problems.",
  )
}

const good_example: [u8] = embed "../../examples/good.client"
const bad_example: [u8] = embed "../../examples/bad.client"

test "the examples" with scenarios {
  files = [("good", good_example), ("bad", bad_example)]
  expect run_with("io.protocol good", files)
    == CommandResult { stdout: "Checked 3 functions, and found no problems.\n" }

  result = run_with("--summaries bad good io.protocol", files)
  headlines =
    result.stdout.lines().filter(line => line.starts_with("bad") and line.contains(" may "))
  expect result.exit_code == 1
  expect headlines.join("\n") == """
    bad:5:8: illegal call: `file.read()` when the File may be in state closed
    bad:15:10: illegal call: `socket.send()` when the Socket may be in state fresh
    bad:16:10: illegal call: `socket.close()` when the Socket may be in state fresh
    bad:21:8: abandoned resource: the File may be left in state broken
    """
}

test "the example in README.md prints what it shows" with scenarios {
  output = """
    examples/bad.client:5:8: illegal call: `file.read()` when the File may be in state closed
      examples/bad.client:2:19: `File.open()` creates it in state opened
      examples/bad.client:2:7: `file` now refers to it
      examples/bad.client:3:7: `alias` now refers to it
      examples/bad.client:4:3: it's passed to `finish()` as `f`
        examples/bad.client:9:5: `f.close()` takes it from opened to closed
      examples/bad.client:4:3: `finish()` takes it from opened to closed
      examples/bad.client:5:8: `file.read()` needs state opened

    examples/bad.client:15:10: illegal call: `socket.send()` when the Socket may be in state fresh
      examples/bad.client:13:23: `Socket.create()` creates it in state fresh
      examples/bad.client:13:7: `socket` now refers to it
      examples/bad.client:14:6: this condition is false
      examples/bad.client:15:10: `socket.send()` needs state connected

    examples/bad.client:16:10: illegal call: `socket.close()` when the Socket may be in state fresh
      examples/bad.client:13:23: `Socket.create()` creates it in state fresh
      examples/bad.client:13:7: `socket` now refers to it
      examples/bad.client:14:6: this condition is false
      examples/bad.client:15:10: `socket.send()` is illegal, and leaves it in state fresh
      examples/bad.client:16:10: `socket.close()` needs state connected

    examples/bad.client:21:8: abandoned resource: the File may be left in state broken
      examples/bad.client:20:19: `File.open()` creates it in state opened
      examples/bad.client:20:7: `file` now refers to it
      examples/bad.client:21:8: `file.write()` throws, and takes it from opened to broken
      examples/bad.client:21:8: the error leaves `forgotten_cleanup`, and nothing refers to it any more

    Checked 4 functions, and found 4 problems.
    """

  expect run_with("io.protocol examples/bad.client", [("examples/bad.client", bad_example)])
    == CommandResult { exit_code: 1, stdout: "{output}\n" }
}

test "a parameter that no object reaches isn't passed in silence" with scenarios {
  client = `
    fn unused(f: File) { inner(f, File.open()) }
    fn inner(a: File, b: File) { a.close() a.read() b.close() }
    `

  output = """
    c:1:4: note: no object reaches `f` in `unused`, so the calls on it weren't checked
    c:2:4: note: no object reaches `a` in `inner`, so the calls on it weren't checked
    Checked 2 functions, and found no problems.
    """

  expect_output("lib c", client, 0, output)
}

test "a log that two arms renew under different names passes, and so does unreached code"
    with scenarios {
  client = `
    fn rotate() {
      let log = F.open()
      while ? {
        let old = log
        if ? { let a = F.open() log = a } else { let b = F.open() log = b }
        old.close()
      }
      log.close()
    }
    fn unreached() {
      let f = F.open()
      f.close()
      return
      f.read()
    }
    `

  output = "Checked 2 functions, and found no problems."

  expect_output("f.protocol quiet.client", client, 0, output)
}

table title(kind: model.Kind) -> Str {
  :illegal_call      => "illegal call"
  :abandoned         => "abandoned resource"
  :uncertain_cleanup => "uncertain cleanup"
}

fn has_headline(output: Str, place: Str, kind: model.Kind) -> Bool {
  output.lines().any(line => line.starts_with("{place}: {title(kind)}: "))
}

test "a random program's violations are printed, with or without its summaries" with scenarios {
  set_time_limit(120s)
  seed = each(0..150)
  style = Style {
    has_cycles: seed % 2 == 0,
    is_uniform: true,
    is_tidy: seed % 3 == 0,
    has_flags: seed >= 100,
  }

  sample = random_programs.generate(seed, style)
  verdict = model.judge(sample)
  violations = Set.of(verdict.runs.flat_map(each => each.incidents).map(each => each.violation))
  plain = run_sample("", sample)
  for model.Violation { kind, at, .. } in violations {
    place = "file{at.file}:{at.line}:{at.column}"
    is_outdone = kind == :uncertain_cleanup and has_headline(plain.stdout, place, :abandoned)
    expect plain.exit_code == 1 and (has_headline(plain.stdout, place, kind) or is_outdone)
  }

  if verdict.is_complete and violations.is_empty() { expect plain.exit_code == 0 }

  // Summarizing walks on, through states that no caller passes, and mustn't change a report.
  summarized = run_sample("--summaries", sample)
  expect summarized.exit_code == plain.exit_code and summarized.stdout.ends_with(plain.stdout)
}
