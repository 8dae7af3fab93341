// These tests run the real main on a simulated machine.
import server/scenarios { CommandResult, run_command }
import ./model
import ./random_programs { Style }
import ./samples

// Runs the command on the shared protocols and a client, which is in the file `c`.
fn expect_output(client: Str, exit_code: Int, output: Str) {
  scenarios.run(main, autostart: false, files: [("lib", samples.library), ("c", client)], () => {
    expect run_command("lib c") == CommandResult { exit_code, stdout: "{output}\n" }
  })
}

test "a correct client ends with 0" with scenarios {
  expect_output(
    `fn main() { File.open("a").close() }`,
    0,
    "Checked 1 function, and found no problems.",
  )
}

test "each report has a path from the object's creation" with scenarios {
  client = `
    fn main() {
      let f = File.open("a")
      let g = f
      g.write("text")
      g.close()
      f.read()
    }
    `

  output = """
    c:4:5: abandoned resource: the File may be left in state broken
      c:2:16: `File.open()` creates it in state opened
      c:2:7: `f` now refers to it
      c:3:7: `g` now refers to it
      c:4:5: `g.write()` throws, and takes it from opened to broken
      c:4:5: the error leaves `main`, and nothing refers to it any more

    c:6:5: illegal call: `f.read()` when the File may be in state closed
      c:2:16: `File.open()` creates it in state opened
      c:2:7: `f` now refers to it
      c:3:7: `g` now refers to it
      c:4:5: `g.write()` leaves it in state opened
      c:5:5: `g.close()` takes it from opened to closed
      c:6:5: `f.read()` needs state opened

    Checked 1 function, and found 2 problems.
    """

  expect_output(client, 1, output)
}

test "a path goes into the helpers that make, change and misuse the object" with scenarios {
  client = `
    fn main() {
      let f = make()
      peek(same(f))
      if ? { finish(f) }
      peek(f)
      while true {}
    }
    fn make() -> File { return File.open() }
    fn same(file: File) -> File { return file }
    fn finish(file: File) { file.close() }
    fn peek(file: File) { file.read() }
    `

  output = """
    c:11:28: illegal call: `file.read()` when the File may be in state closed
        c:8:33: `File.open()` creates it in state opened
        c:8:21: `return` is reached
      c:2:11: `make()` returns it in state opened
      c:2:7: `f` now refers to it
      c:3:8: `same()` leaves it in state opened, and returns it
      c:3:3: `peek()` leaves it in state opened
      c:4:6: this condition is true
      c:4:10: it's passed to `finish()` as `file`
        c:10:30: `file.close()` takes it from opened to closed
      c:4:10: `finish()` takes it from opened to closed
      c:5:3: it's passed to `peek()` as `file`
        c:11:28: `file.read()` needs state opened

    Checked 5 functions, and found 1 problem.
    """

  expect_output(client, 1, output)
}

test "a path through helpers that each call the next three times stays short" with scenarios {
  var client =
    `protocol P { new make -> off final state off { flip -> on } state on { flip -> off } }`
  client.add("fn main() \{ f0(P.make()) } fn f40(p: P) \{ p.flip() }")
  for n in 0..40 { client.add("fn f{n}(p: P) \{ {"f{n + 1}(p) ".repeat(3)} }") }
  scenarios.run(main, autostart: false, files: [("c", client)], () => {
    result = run_command("c")
    expect result.exit_code == 1 and result.stdout.lines().size < 400
  })
}

test "an uncertain cleanup's path shows the call that doesn't count" with scenarios {
  client = `
    fn main() {
      let a = File.open()
      let h = a
      if ? { a.close() h = File.open() }
      h.close()
    }
    `

  output = """
    c:6:1: uncertain cleanup: the File is finished only through an ambiguous reference
      c:2:16: `File.open()` creates it in state opened
      c:2:7: `a` now refers to it
      c:3:7: `h` now refers to it
      c:4:6: this condition is false
      c:5:5: `h.close()` doesn't count as finishing it, since the reference could mean another object
      c:6:1: `main` returns, and nothing refers to it any more

    Checked 1 function, and found 1 problem.
    """

  expect_output(client, 1, output)
}

test "that path goes into the helper that makes the call" with scenarios {
  client = `
    fn main() {
      let a = File.open()
      let h = a
      if ? { a.close() h = File.open() }
      finish(h)
    }
    fn finish(f: File) { f.close() }
    `

  output = """
    c:6:1: uncertain cleanup: the File is finished only through an ambiguous reference
      c:2:16: `File.open()` creates it in state opened
      c:2:7: `a` now refers to it
      c:3:7: `h` now refers to it
      c:4:6: this condition is false
      c:5:3: it's passed to `finish()` as `f`
        c:7:24: `f.close()` doesn't count as finishing it, since the reference could mean another object
      c:5:3: `finish()` leaves it in state opened
      c:6:1: `main` returns, and nothing refers to it any more

    Checked 2 functions, and found 1 problem.
    """

  expect_output(client, 1, output)
}

test "an illegal call's path has a call that doesn't count only if it needs one" with scenarios {
  (call, is_needed) = each(("reset", true), ("restart", false))
  client = `
    protocol P {
      new make -> on
      state on { stop -> off }
      final state off { reset -> off }
      state paused { restart -> on }
    }
    fn main() {
      let a = P.make() let b = P.make() let x = a let y = b
      if ? { x = b y = a }
      x.stop() y.stop() use(a)
      while true {}
    }
    `

  helper = "fn use(p: P) \{ p.{call}() }"
  scenarios.run(main, autostart: false, files: [("c", client), ("helper", helper)], () => {
    output = run_command("c helper").stdout
    expect output.contains("illegal call: `p.{call}()`") and output.ends_with("found 1 problem.\n")
    expect output.contains("doesn't count as finishing it") == is_needed
  })
}

test "an early return doesn't hide a swap from the finally block" with scenarios {
  client = `
    protocol F { new open -> o  state o { close -> c }  final state c }
    fn main() {
      let a = F.open(); let b = F.open()
      try { if ? { let t = a; a = b; b = t; return } } finally { a.close(); b.close() }
    }
    `

  scenarios.run(main, autostart: false, files: [("c", client)], () => {
    result = run_command("c")
    headline = "uncertain cleanup: the F is finished only through an ambiguous reference"
    expect result.exit_code == 1
    expect result.stdout.lines().filter(line => line.starts_with("c:"))
      == ["c:4:83: {headline}", "c:4:83: {headline}", "c:5:1: {headline}", "c:5:1: {headline}"]
  })
}

test "a parameter that no object reaches isn't passed in silence" with scenarios {
  client = `
    fn unused(f: File) { inner(f, File.open()) }
    fn inner(a: File, b: File) { a.close() a.read() b.close() }
    `

  output = """
    c:1:4: note: no object reaches `f` in `unused`, so the calls on it weren't checked
    c:2:4: note: no object reaches `a` in `inner`, so the calls on it weren't checked
    Checked 2 functions, and found no problems.
    """

  expect_output(client, 0, output)
}

const example_protocols: [u8] = embed "../examples/io.protocol"
const good_example: [u8] = embed "../examples/good.client"
const bad_example: [u8] = embed "../examples/bad.client"

test "the examples" with scenarios {
  files = [("io", example_protocols), ("good", good_example), ("bad", bad_example)]
  scenarios.run(main, autostart: false, files: files, () => {
    expect run_command("io good")
      == CommandResult { stdout: "Checked 3 functions, and found no problems.\n" }

    result = run_command("--summaries bad good io")
    headlines =
      result.stdout.lines().filter(line => line.starts_with("bad") and line.contains(" may "))
    expect result.exit_code == 1
    expect headlines.join("\n") == """
      bad:5:8: illegal call: `file.read()` when the File may be in state closed
      bad:15:10: illegal call: `socket.send()` when the Socket may be in state fresh
      bad:16:10: illegal call: `socket.close()` when the Socket may be in state fresh
      bad:21:8: abandoned resource: the File may be left in state broken
      """
  })
}

test "a report says so if its path was merged with others" with scenarios {
  var client = "fn main() \{ let a = File.open() let b = File.open()"
  for n in 0..8 { client.add(" let h{n} = a if ? \{ h{n} = b }") }
  client.add(" a.close() }")
  scenarios.run(main, autostart: false, files: [("lib", samples.library), ("c", client)], () => {
    expect run_command("lib c").stdout
      .ends_with("so this path may be impossible\n\nChecked 1 function, and found 1 problem.\n")
  })
}

// Copies each parameter, and uses a closed file only if some copy differs from its original.
fn copied_flags(count: Int) -> Text {
  numbers = List.filled_by(count, n => n)
  parameters = numbers.map(n => "p{n}").join(", ")
  copies = numbers.map(n => "let q{n} = p{n}").join(" ")
  tests = numbers.map(n => "if p{n} and not q{n} \{ f.read() }").join(" ")
  "fn main({parameters}) \{ let f = File.open() f.close() {copies} f.close() {tests} }"
}

test "a report says so if it rests on a forgotten flag, which takes 65 combinations"
    with scenarios {
  note = "\n  note: it depends on too many flags to keep apart, so this path may be impossible"
  files = [("lib", samples.library), ("six", copied_flags(6)), ("seven", copied_flags(7))]
  scenarios.run(main, autostart: false, files: files.map(((name, text)) => (name, text)), () => {
    exact = run_command("lib six").stdout
    expect exact.ends_with(
      "`f.close()` needs state opened or broken\n\nChecked 1 function, and found 1 problem.\n"
    )

    reports = run_command("lib seven").stdout.split_text("\n\n").map(each => "{each}")
    expect reports.size > 2 and reports[0].ends_with("`f.close()` needs state opened or broken")
    expect reports[1..reports.size - 1].all(each => each.ends_with(note))
  })
}

table title(kind: model.Kind) -> Str {
  :illegal_call      => "illegal call"
  :abandoned         => "abandoned resource"
  :uncertain_cleanup => "uncertain cleanup"
}

fn has_headline(output: Str, place: Str, kind: model.Kind) -> Bool {
  output.lines().any(line => line.starts_with("{place}: {title(kind)}: "))
}

test "a random program's violations are printed, with or without its summaries" with scenarios {
  set_time_limit(120s)
  seed = each(0..150)
  style = Style {
    has_cycles: seed % 2 == 0,
    is_uniform: true,
    is_tidy: seed % 3 == 0,
    has_flags: seed >= 100,
  }

  sample = random_programs.generate(seed, style)
  verdict = model.judge(sample)
  violations = Set.of(verdict.runs.flat_map(each => each.incidents).map(each => each.violation))
  names = List.filled_by(sample.texts.size, file => "file{file}")
  scenarios.run(main, autostart: false, () => {
    for file, text in sample.texts { scenarios.write_file(names[file], text) }
    plain = run_command(names.join(" "))
    for model.Violation { kind, at, .. } in violations {
      place = "file{at.file}:{at.line}:{at.column}"
      is_outdone = kind == :uncertain_cleanup and has_headline(plain.stdout, place, :abandoned)
      expect plain.exit_code == 1 and (has_headline(plain.stdout, place, kind) or is_outdone)
    }

    if verdict.is_complete and violations.is_empty() { expect plain.exit_code == 0 }

    // Summarizing walks on, through states that no caller passes, and mustn't change a report.
    summarized = run_command("--summaries {names.join(" ")}")
    expect summarized.exit_code == plain.exit_code and summarized.stdout.ends_with(plain.stdout)
  })
}

test "a file whose lines end with just CR is checked like any other" with scenarios {
  client = "// A comment\rfn main() \{\r  let f = File.open()\r  return\r  f.close()\r}\r"
  output = """
    c:4:3: abandoned resource: the File may be left in state opened
      c:3:16: `File.open()` creates it in state opened
      c:3:7: `f` now refers to it
      c:4:3: `return` is reached
      c:4:3: `main` returns, and nothing refers to it any more

    Checked 1 function, and found 1 problem.
    """

  expect_output(client, 1, output)
}

test "input that can't be read ends with 2" with scenarios {
  scenarios.run(main, autostart: false, files: [("odd", "\n  $"), ("binary", [0xFF])], () => {
    expect run_command("odd")
      == CommandResult { exit_code: 2, stderr: "odd:2:3: error: unexpected character `$`\n" }
    expect run_command("x")
      == CommandResult { exit_code: 2, stderr: "callorder: \"x\": no such file or folder\n" }
    expect run_command("binary").exit_code == 2
    expect run_command("").exit_code == 2
    expect run_command("--help").stdout.contains("usage")
  })
}
