// These tests run the real main on a simulated machine.
import server/scenarios { CommandResult, run_command }
import ./model
import ./random_programs { Style }
import ./samples

const io_protocol: [u8] = embed "../examples/io.protocol"
const f_protocol = `protocol F { new open -> o  state o { read -> o  close -> c }  final state c }`

// Runs the command on a new machine that has these files. It also has the shared protocols, in
// `lib`, `io.protocol` and `f.protocol`.
fn run_with(arguments: Str, files: [(Str, [u8])] = []) -> CommandResult {
  var result = CommandResult {}
  scenarios.run(main, autostart: false, files: files, () => {
    scenarios.write_file("lib", samples.library)
    scenarios.write_file("io.protocol", io_protocol)
    scenarios.write_file("f.protocol", f_protocol)
    result = run_command(arguments)
  })

  result
}

// The client goes in the file that the arguments name last.
fn run_client(arguments: Str, client: Str) -> CommandResult {
  name = arguments.words().filter(word => not word.starts_with("--")).last()
    else panic("the arguments name the client")
  run_with(arguments, [(name, client)])
}

// A random program's files are named file0, file1 and so on.
fn run_sample(options: Str, sample: random_programs.Sample) -> CommandResult {
  names = List.filled_by(sample.texts.size, file => "file{file}")
  files = List.filled_by(names.size, file => (names[file][..], sample.texts[file].bytes))
  run_with("{options} {names.join(" ")}", files)
}

fn expect_output(arguments: Str, client: Str, exit_code: Int, output: Str) {
  expect run_client(arguments, client) == CommandResult { exit_code, stdout: "{output}\n" }
}

test "a correct client ends with 0" with scenarios {
  expect_output(
    "lib c",
    `fn main() { File.open("a").close() }`,
    0,
    "Checked 1 function, and found no problems.",
  )
}

test "each report has a path from the object's creation" with scenarios {
  client = `
    fn main() {
      let f = File.open("a")
      let g = f
      g.write("text")
      g.close()
      f.read()
    }
    `

  output = """
    c:4:5: abandoned resource: the File may be left in state broken
      c:2:16: `File.open()` creates it in state opened
      c:2:7: `f` now refers to it
      c:3:7: `g` now refers to it
      c:4:5: `g.write()` throws, and takes it from opened to broken
      c:4:5: the error leaves `main`, and nothing refers to it any more

    c:6:5: illegal call: `f.read()` when the File may be in state closed
      c:2:16: `File.open()` creates it in state opened
      c:2:7: `f` now refers to it
      c:3:7: `g` now refers to it
      c:4:5: `g.write()` leaves it in state opened
      c:5:5: `g.close()` takes it from opened to closed
      c:6:5: `f.read()` needs state opened

    Checked 1 function, and found 2 problems.
    """

  expect_output("lib c", client, 1, output)
}

test "a path goes into the helpers that make, change and misuse the object" with scenarios {
  client = `
    fn main() {
      let f = make()
      peek(same(f))
      if ? { finish(f) }
      peek(f)
      while true {}
    }
    fn make() -> File { return File.open() }
    fn same(file: File) -> File { return file }
    fn finish(file: File) { file.close() }
    fn peek(file: File) { file.read() }
    `

  output = """
    c:11:28: illegal call: `file.read()` when the File may be in state closed
        c:8:33: `File.open()` creates it in state opened
        c:8:21: `return` is reached
      c:2:11: `make()` returns it in state opened
      c:2:7: `f` now refers to it
      c:3:8: `same()` leaves it in state opened, and returns it
      c:3:3: `peek()` leaves it in state opened
      c:4:6: this condition is true
      c:4:10: it's passed to `finish()` as `file`
        c:10:30: `file.close()` takes it from opened to closed
      c:4:10: `finish()` takes it from opened to closed
      c:5:3: it's passed to `peek()` as `file`
        c:11:28: `file.read()` needs state opened

    Checked 5 functions, and found 1 problem.
    """

  expect_output("lib c", client, 1, output)
}

test "a path through helpers that each call the next three times stays short" with scenarios {
  var client =
    `protocol P { new make -> off final state off { flip -> on } state on { flip -> off } }`
  client.add("fn main() \{ f0(P.make()) } fn f40(p: P) \{ p.flip() }")
  for n in 0..40 { client.add("fn f{n}(p: P) \{ {"f{n + 1}(p) ".repeat(3)} }") }
  result = run_client("c", client)
  expect result.exit_code == 1 and result.stdout.lines().size < 400
}

test "an uncertain cleanup's path shows the call that doesn't count" with scenarios {
  client = `
    fn main() {
      let a = File.open()
      let h = a
      if ? { a.close() h = File.open() }
      h.close()
    }
    `

  output = """
    c:6:1: uncertain cleanup: the File is finished only through an ambiguous reference
      c:2:16: `File.open()` creates it in state opened
      c:2:7: `a` now refers to it
      c:3:7: `h` now refers to it
      c:4:6: this condition is false
      c:5:5: `h.close()` doesn't count as finishing it, since the reference could mean another object
      c:6:1: `main` returns, and nothing refers to it any more

    Checked 1 function, and found 1 problem.
    """

  expect_output("lib c", client, 1, output)
}

test "that path goes into the helper that makes the call" with scenarios {
  client = `
    fn main() {
      let a = File.open()
      let h = a
      if ? { a.close() h = File.open() }
      finish(h)
    }
    fn finish(f: File) { f.close() }
    `

  output = """
    c:6:1: uncertain cleanup: the File is finished only through an ambiguous reference
      c:2:16: `File.open()` creates it in state opened
      c:2:7: `a` now refers to it
      c:3:7: `h` now refers to it
      c:4:6: this condition is false
      c:5:3: it's passed to `finish()` as `f`
        c:7:24: `f.close()` doesn't count as finishing it, since the reference could mean another object
      c:5:3: `finish()` leaves it in state opened
      c:6:1: `main` returns, and nothing refers to it any more

    Checked 2 functions, and found 1 problem.
    """

  expect_output("lib c", client, 1, output)
}

test "an illegal call's path has a call that doesn't count only if it needs one" with scenarios {
  (call, is_needed) = each(("reset", true), ("restart", false))
  client = `
    protocol P {
      new make -> on
      state on { stop -> off }
      final state off { reset -> off }
      state paused { restart -> on }
    }
    fn main() {
      let a = P.make() let b = P.make() let x = a let y = b
      if ? { x = b y = a }
      x.stop() y.stop() use(a)
      while true {}
    }
    `

  helper = "fn use(p: P) \{ p.{call}() }"
  output = run_with("c helper", [("c", client), ("helper", helper)]).stdout
  expect output.contains("illegal call: `p.{call}()`") and output.ends_with("found 1 problem.\n")
  expect output.contains("doesn't count as finishing it") == is_needed
}

test "an early return doesn't hide a swap from the finally block" with scenarios {
  client = `
    protocol F { new open -> o  state o { close -> c }  final state c }
    fn main() {
      let a = F.open(); let b = F.open()
      try { if ? { let t = a; a = b; b = t; return } } finally { a.close(); b.close() }
    }
    `

  result = run_client("c", client)
  headline = "uncertain cleanup: the F is finished only through an ambiguous reference"
  expect result.exit_code == 1
  expect result.stdout.lines().filter(line => line.starts_with("c:"))
    == ["c:4:83: {headline}", "c:4:83: {headline}", "c:5:1: {headline}", "c:5:1: {headline}"]
}

test "a parameter that no object reaches isn't passed in silence" with scenarios {
  client = `
    fn unused(f: File) { inner(f, File.open()) }
    fn inner(a: File, b: File) { a.close() a.read() b.close() }
    `

  output = """
    c:1:4: note: no object reaches `f` in `unused`, so the calls on it weren't checked
    c:2:4: note: no object reaches `a` in `inner`, so the calls on it weren't checked
    Checked 2 functions, and found no problems.
    """

  expect_output("lib c", client, 0, output)
}

const good_example: [u8] = embed "../examples/good.client"
const bad_example: [u8] = embed "../examples/bad.client"

test "the examples" with scenarios {
  files = [("good", good_example), ("bad", bad_example)]
  expect run_with("io.protocol good", files)
    == CommandResult { stdout: "Checked 3 functions, and found no problems.\n" }

  result = run_with("--summaries bad good io.protocol", files)
  headlines =
    result.stdout.lines().filter(line => line.starts_with("bad") and line.contains(" may "))
  expect result.exit_code == 1
  expect headlines.join("\n") == """
    bad:5:8: illegal call: `file.read()` when the File may be in state closed
    bad:15:10: illegal call: `socket.send()` when the Socket may be in state fresh
    bad:16:10: illegal call: `socket.close()` when the Socket may be in state fresh
    bad:21:8: abandoned resource: the File may be left in state broken
    """
}

test "a report says so if its path was merged with others" with scenarios {
  var client = "fn main() \{ let a = File.open() let b = File.open()"
  for n in 0..8 { client.add(" let h{n} = a if ? \{ h{n} = b }") }
  client.add(" a.close() }")
  expect run_client("lib c", client).stdout
    .ends_with("so this path may be impossible\n\nChecked 1 function, and found 1 problem.\n")
}

// Without flags, the 64 aliasings of the first branch are merged among themselves. With them there
// are only 32, which are merged later, along with the other branch's.
test "a program that passes without its flags passes, however its aliases are merged"
    with scenarios {
  client = `
    fn main() {
      let a = File.open() let b = File.open() let never = false
      {
        let h = a let i = a let j = a let k = a let l = a let m = a
        if ? {
          if ? { h = b } if ? { i = b } if ? { j = b } if ? { k = b } if ? { l = b }
          if never { m = b }
          a.read()
        } else {
          let t = a a = b b = t
        }
      }
      while true {}
    }
    `

  expect_output("lib c", client, 0, "Checked 1 function, and found no problems.")
  expect run_client("lib c", client.replace("while true \{}", "")).exit_code == 1
}

// Copies each parameter, and uses a closed file only if some copy differs from its original.
fn copied_flags(count: Int) -> Text {
  numbers = List.filled_by(count, n => n)
  parameters = numbers.map(n => "p{n}").join(", ")
  copies = numbers.map(n => "let q{n} = p{n}").join(" ")
  tests = numbers.map(n => "if p{n} and not q{n} \{ f.read() }").join(" ")
  "fn main({parameters}) \{ let f = File.open() f.close() {copies} f.close() {tests} }"
}

test "a report says so if it rests on a forgotten flag, which takes 65 combinations"
    with scenarios {
  note = "\n  note: it depends on too many flags to keep apart, so this path may be impossible"
  exact = run_client("lib c", copied_flags(6)).stdout
  expect exact.ends_with(
    "`f.close()` needs state opened or broken\n\nChecked 1 function, and found 1 problem.\n"
  )

  reports = run_client("lib c", copied_flags(7)).stdout.split_text("\n\n").map(each => "{each}")
  expect reports.size > 2 and reports[0].ends_with("`f.close()` needs state opened or broken")
  expect reports[1..reports.size - 1].all(each => each.ends_with(note))
}

table title(kind: model.Kind) -> Str {
  :illegal_call      => "illegal call"
  :abandoned         => "abandoned resource"
  :uncertain_cleanup => "uncertain cleanup"
}

fn has_headline(output: Str, place: Str, kind: model.Kind) -> Bool {
  output.lines().any(line => line.starts_with("{place}: {title(kind)}: "))
}

test "a random program's violations are printed, with or without its summaries" with scenarios {
  set_time_limit(120s)
  seed = each(0..150)
  style = Style {
    has_cycles: seed % 2 == 0,
    is_uniform: true,
    is_tidy: seed % 3 == 0,
    has_flags: seed >= 100,
  }

  sample = random_programs.generate(seed, style)
  verdict = model.judge(sample)
  violations = Set.of(verdict.runs.flat_map(each => each.incidents).map(each => each.violation))
  plain = run_sample("", sample)
  for model.Violation { kind, at, .. } in violations {
    place = "file{at.file}:{at.line}:{at.column}"
    is_outdone = kind == :uncertain_cleanup and has_headline(plain.stdout, place, :abandoned)
    expect plain.exit_code == 1 and (has_headline(plain.stdout, place, kind) or is_outdone)
  }

  if verdict.is_complete and violations.is_empty() { expect plain.exit_code == 0 }

  // Summarizing walks on, through states that no caller passes, and mustn't change a report.
  summarized = run_sample("--summaries", sample)
  expect summarized.exit_code == plain.exit_code and summarized.stdout.ends_with(plain.stdout)
}

test "a file whose lines end with just CR is checked like any other" with scenarios {
  client = "// A comment\rfn main() \{\r  let f = File.open()\r  return\r  f.close()\r}\r"
  output = """
    c:4:3: abandoned resource: the File may be left in state opened
      c:3:16: `File.open()` creates it in state opened
      c:3:7: `f` now refers to it
      c:4:3: `return` is reached
      c:4:3: `main` returns, and nothing refers to it any more

    Checked 1 function, and found 1 problem.
    """

  expect_output("lib c", client, 1, output)
}

test "input that can't be read ends with 2" with scenarios {
  expect run_client("odd", "\n  $")
    == CommandResult { exit_code: 2, stderr: "odd:2:3: error: unexpected character `$`\n" }
  expect run_with("x")
    == CommandResult { exit_code: 2, stderr: "callorder: \"x\": no such file or folder\n" }
  expect run_with("binary", [("binary", [0xFF])]).exit_code == 2
  expect run_with("").exit_code == 2
  expect run_with("--help").stdout.contains("usage")
}

test "everyday code with flags is accepted" with scenarios {
  client = `
    fn closed_flag() {
      let f = File.open("a")
      let closed = false
      try { f.write("x") f.close() closed = true } finally { if not closed { f.close() } }
    }
    fn saved_answer() {
      let c = Cursor.query("q")
      let more = c.has_next()
      while more { c.next() more = c.has_next() }
    }
    fn same_option_twice(online) {
      let s = Socket.create()
      if online { s.connect() }
      if online { s.send("x") s.close() }
    }
    fn has_more(c: Cursor) { return c.has_next() }
    fn wrapped_test() {
      let c = Cursor.query("q")
      while has_more(c) { c.next() }
    }
    fn try_connect(s: Socket) { try { s.connect() return true } catch { return false } }
    fn success_result() {
      let s = Socket.create()
      if try_connect(s) { s.send("x") s.close() }
    }
    fn retry() {
      let s = Socket.create()
      let up = false
      while not up and ? { try { s.connect() up = true } catch { } }
      if up { s.send("x") s.close() }
    }
    fn say(s: Socket, last) { s.send("x") if last { s.close() } }
    fn option_argument() {
      let s = Socket.create()
      s.connect()
      say(s, false)
      say(s, true)
    }
    fn make(connect) -> Socket { let s = Socket.create() if connect { s.connect() } return s }
    fn factory() { let s = make(true) s.send("x") s.close() }
    fn first_time() {
      let s = Socket.create()
      let started = false
      while ? { if not started { s.connect() started = true } s.send("x") }
      if started { s.close() }
    }
    `

  output = "Checked 13 functions, and found no problems."

  expect_output("io.protocol everyday.client", client, 0, output)
}

test "a stale answer or a flag that's set too early is reported" with scenarios {
  client = `
    fn stale_answer() {
      let c = Cursor.query("q")
      let more = c.has_next()
      if more {
        c.next()
        if more { c.next() }
      }
    }
    fn set_too_early() {
      let f = File.open("a")
      let closed = false
      try {
        closed = true
        f.write("x")
        f.close()
      } finally {
        if not closed { f.close() }
      }
    }
    fn leaky(tidy) {
      let f = File.open("a")
      if tidy { f.close() }
    }
    fn main() { leaky(true) }
    `

  output = """
    wrong.client:6:17: illegal call: `c.next()` when the Cursor may be in state unknown
      wrong.client:2:18: `Cursor.query()` creates it in state unknown
      wrong.client:2:7: `c` now refers to it
      wrong.client:3:16: `c.has_next()` answers true, and takes it from unknown to ready
      wrong.client:4:6: this condition is true
      wrong.client:5:7: `c.next()` takes it from ready to unknown
      wrong.client:6:8: this condition is true
      wrong.client:6:17: `c.next()` needs state ready

    wrong.client:18:3: abandoned resource: the File may be left in state broken
      wrong.client:10:16: `File.open()` creates it in state opened
      wrong.client:10:7: `f` now refers to it
      wrong.client:14:7: `f.write()` throws, and takes it from opened to broken
      wrong.client:16:5: `finally` is reached
      wrong.client:17:12: this condition is true
      wrong.client:18:3: the error leaves `set_too_early`, and nothing refers to it any more

    wrong.client:23:1: abandoned resource: the File may be left in state opened
      wrong.client:21:16: `File.open()` creates it in state opened
      wrong.client:21:7: `f` now refers to it
      wrong.client:22:6: this condition is false
      wrong.client:23:1: `leaky` returns, and nothing refers to it any more

    Checked 4 functions, and found 3 problems.
    """

  expect_output("io.protocol wrong.client", client, 1, output)
}

test "values are copied, negated and combined" with scenarios {
  client = `
    protocol Lock {
      new create -> free
      final state free { lock -> held }
      state held { unlock -> free }
    }
    fn copies(online) {
      let s = Socket.create()
      let offline = not online
      let same = online
      if same { s.connect() }
      if not offline { s.send("x") }
      if online { s.close() }
    }
    fn stops_early(wanted) {
      let c = Cursor.query("q")
      let go = wanted and c.has_next()
      if go { c.next() }
      if not wanted { c.has_next() }
    }
    fn toggle() {
      let l = Lock.create()
      let held = false
      while ? {
        if held { l.unlock() } else { l.lock() }
        held = not held
      }
      if held { l.unlock() }
    }
    fn either() {
      let s = Socket.create()
      let n = 0
      let coin = ?
      if n and coin { s.connect() }
      if coin and n { s.close() }
    }
    fn ruled_out() {
      let a = Lock.create()
      let b = Lock.create()
      let second = false
      let x = a
      if second { x = b }
      x.lock()
      x.unlock()
    }
    fn each_way(second) {
      let a = Lock.create()
      let b = Lock.create()
      let x = a
      if second { x = b }
      x.lock()
      if second { x.unlock() } else { x.unlock() }
    }
    `

  output = "Checked 6 functions, and found no problems."

  expect_output("io.protocol values.client", client, 0, output)
}

test "values go through helpers, errors and finally blocks" with scenarios {
  client = `
    fn dial(s: Socket) {
      s.connect()
      return true
    }
    fn keeps_its_value() {
      let s = Socket.create()
      let up = false
      try { up = dial(s) } catch { }
      if up { s.close() }
    }
    fn attempt(s: Socket) {
      let up = false
      try {
        up = dial(s)
        return up
      } catch {
        return up
      } finally {
        up = not up
      }
    }
    fn fixed_before_finally() {
      let s = Socket.create()
      if attempt(s) { s.close() }
    }
    fn flip(v) {
      v = not v
      return v
    }
    fn own_copy(online) {
      let s = Socket.create()
      let offline = flip(online)
      if online { s.connect() }
      if not offline { s.close() }
    }
    fn drain(c: Cursor, more) {
      if not more { return true }
      c.next()
      return drain(c, c.has_next())
    }
    fn recursion() {
      let c = Cursor.query("q")
      if not drain(c, c.has_next()) { c.next() }
    }
    `

  output = "Checked 8 functions, and found no problems."

  expect_output("io.protocol helpers.client", client, 0, output)
}

test "a reference that depends on a flag is ambiguous inside a helper too" with scenarios {
  client = `
    protocol F { new open -> o  state o { read -> o  close -> c }  final state c }
    fn main(second) {
      let a = F.open()
      let b = F.open()
      shut(a, b, second)
      if second { a.close() } else { b.close() }
    }
    fn shut(p: F, q: F, second) {
      let x = p
      if second { x = q }
      x.close()
    }
    `

  output = """
    pick.client:7:1: uncertain cleanup: the F is finished only through an ambiguous reference
      pick.client:3:13: `F.open()` creates it in state o
      pick.client:3:7: `a` now refers to it
      pick.client:5:3: it's passed to `shut()` as `p`
        pick.client:9:7: `x` now refers to it
        pick.client:10:6: this condition is false
        pick.client:11:5: `x.close()` doesn't count as finishing it, since the reference could mean another object
      pick.client:5:3: `shut()` leaves it in state o
      pick.client:6:6: this condition is false
      pick.client:7:1: `main` returns, and nothing refers to it any more

    pick.client:7:1: uncertain cleanup: the F is finished only through an ambiguous reference
      pick.client:4:13: `F.open()` creates it in state o
      pick.client:4:7: `b` now refers to it
      pick.client:5:3: it's passed to `shut()` as `q`
        pick.client:10:6: this condition is true
        pick.client:10:15: `x` now refers to it
        pick.client:11:5: `x.close()` doesn't count as finishing it, since the reference could mean another object
      pick.client:5:3: `shut()` leaves it in state o
      pick.client:6:6: this condition is true
      pick.client:7:1: `main` returns, and nothing refers to it any more

    Checked 2 functions, and found 2 problems.
    """

  expect_output("pick.client", client, 1, output)
}

test "a summary shows the result that goes with each ending" with scenarios {
  client = `
    fn has_more(c: Cursor) { return c.has_next() }
    fn try_connect(s: Socket) { try { s.connect() return true } catch { return false } }
    fn say(s: Socket, last) { s.send("x") if last { s.close() } return last }
    fn poll(f: File) { return f.read() }
    fn make(connect) -> Socket { let s = Socket.create() if connect { s.connect() } return s }
    fn main() {
      let c = Cursor.query("q")
      while has_more(c) { c.next() }
      let f = File.open("a")
      try { poll(f) } finally { f.close() }
      let s = make(false)
      if try_connect(s) { say(s, true) }
    }
    `

  output = """
    sum.client:1:4: summary of `has_more`
      c: unknown -> true ready | false done
      c: ready -> (illegal)
      c: done -> (illegal)

    sum.client:2:4: summary of `try_connect`
      s: fresh -> false fresh | true connected
      s: connected -> (illegal)
      s: closed -> (illegal)

    sum.client:3:4: summary of `say`
      s: fresh -> (illegal)
      s: connected -> false connected | true closed
      s: closed -> (illegal)

    sum.client:4:4: summary of `poll`
      f: opened -> opened | throws broken
      f: broken -> (illegal)
      f: closed -> (illegal)

    sum.client:5:4: summary of `make`
      new Socket -> fresh | connected

    Checked 6 functions, and found no problems.
    """

  expect_output("--summaries io.protocol sum.client", client, 0, output)
}

test "two hundred flags don't hide the one that matters" with scenarios {
  names = List.filled_by(200, n => "o{n + 1}")
  client = """
    fn main({names.join(", ")}) \{
      let f = File.open("a")
      let closed = false
      try \{
        {names.map(name => "if {name} \{ f.write(1) }").join(" ")}
        if ? \{ f.close() closed = true }
        {names.map(name => "if {name} and not closed \{ f.read() }").join(" ")}
      } finally \{
        if not closed \{ f.close() }
      }
    }
    """

  expect_output("io.protocol many.client", client, 0, "Checked 1 function, and found no problems.")
}

test "whether a variable is assigned is judged without flags" with scenarios {
  client = `
    fn main(verbose) {
      let log: File
      if verbose { log = File.open("log") }
      if verbose { log.close() }
    }
    `

  expect run_client("io.protocol c", client) == CommandResult {
    exit_code: 2,
    stderr: "c:4:16: error: `log` may not have been assigned yet\n",
  }
}

// The tests from here on are about --short, and start with the cases that came with its request.
test "a short path has just the steps of the object's own function" with scenarios {
  client = `
    fn main() {
      let s = Socket.create()
      deliver(s)
      s.send("bye")
    }
    fn deliver(s: Socket) {
      dial(s)
      s.send("mail")
      hang_up(s)
    }
    fn dial(s: Socket) {
      while true {
        try { s.connect() return } catch { }
      }
    }
    fn hang_up(s: Socket) {
      let line = s
      line.send("quit")
      line.close()
    }
    `

  short = """
    send.client:4:5: illegal call: `s.send()` when the Socket may be in state closed
      send.client:2:18: `Socket.create()` creates it in state fresh
      send.client:2:7: `s` now refers to it
      send.client:3:3: `deliver()` takes it from fresh to closed
      send.client:4:5: `s.send()` needs state connected

    Checked 4 functions, and found 1 problem.
    """

  full = """
    send.client:4:5: illegal call: `s.send()` when the Socket may be in state closed
      send.client:2:18: `Socket.create()` creates it in state fresh
      send.client:2:7: `s` now refers to it
      send.client:3:3: it's passed to `deliver()` as `s`
        send.client:7:3: it's passed to `dial()` as `s`
          send.client:13:13: `s.connect()` takes it from fresh to connected
          send.client:13:23: `return` is reached
        send.client:7:3: `dial()` takes it from fresh to connected
        send.client:8:5: `s.send()` leaves it in state connected
        send.client:9:3: it's passed to `hang_up()` as `s`
          send.client:17:7: `line` now refers to it
          send.client:18:8: `line.send()` leaves it in state connected
          send.client:19:8: `line.close()` takes it from connected to closed
        send.client:9:3: `hang_up()` takes it from connected to closed
      send.client:3:3: `deliver()` takes it from fresh to closed
      send.client:4:5: `s.send()` needs state connected

    Checked 4 functions, and found 1 problem.
    """

  expect_output("--short io.protocol send.client", client, 1, short)
  expect_output("io.protocol send.client", client, 1, full)
  expect_output("io.protocol --short send.client", client, 1, short)
}

test "a short path says that a helper throws" with scenarios {
  client = `
    fn main() {
      let f = File.open("out")
      save(f)
      f.close()
    }
    fn save(f: File) { header(f) }
    fn header(f: File) { f.write("title") }
    `

  output = """
    save.client:3:3: abandoned resource: the File may be left in state broken
      save.client:2:16: `File.open()` creates it in state opened
      save.client:2:7: `f` now refers to it
      save.client:3:3: `save()` throws, and takes it from opened to broken
      save.client:3:3: the error leaves `main`, and nothing refers to it any more

    Checked 3 functions, and found 1 problem.
    """

  expect_output("io.protocol save.client --short", client, 1, output)
}

test "a call that doesn't count stays, and two callers' flags make it ambiguous for both"
    with scenarios {
  client = `
    fn shut(p: F, q: F, second) {
      let x = p
      if second { x = q }
      x.close()
    }
    fn one() {
      let a = F.open()
      let b = F.open()
      shut(a, b, true)
      a.close()
    }
    fn two() {
      let a = F.open()
      let b = F.open()
      shut(a, b, false)
      b.close()
    }
    `

  output = """
    pick.client:11:1: uncertain cleanup: the F is finished only through an ambiguous reference
      pick.client:8:13: `F.open()` creates it in state o
      pick.client:8:7: `b` now refers to it
        pick.client:4:5: `x.close()` doesn't count as finishing it, since the reference could mean another object
      pick.client:9:3: `shut()` leaves it in state o
      pick.client:11:1: `one` returns, and nothing refers to it any more

    pick.client:17:1: uncertain cleanup: the F is finished only through an ambiguous reference
      pick.client:13:13: `F.open()` creates it in state o
      pick.client:13:7: `a` now refers to it
        pick.client:4:5: `x.close()` doesn't count as finishing it, since the reference could mean another object
      pick.client:15:3: `shut()` leaves it in state o
      pick.client:17:1: `two` returns, and nothing refers to it any more

    Checked 3 functions, and found 2 problems.
    """

  expect_output("--short f.protocol pick.client", client, 1, output)
}

test "a short path keeps its conditions, and combining flags adds none" with scenarios {
  client = `
    fn main(quick, quiet) {
      let a = F.open()
      let both = quick and quiet
      look(a)
      if both { a.close() }
      if not quick { a.close() }
    }
    fn look(f: F) { f.read() }
    `

  output = """
    both.client:7:1: abandoned resource: the F may be left in state o
      both.client:2:13: `F.open()` creates it in state o
      both.client:2:7: `a` now refers to it
      both.client:4:3: `look()` leaves it in state o
      both.client:5:6: this condition is false
      both.client:6:10: this condition is true
      both.client:7:1: `main` returns, and nothing refers to it any more

    Checked 2 functions, and found 1 problem.
    """

  expect_output("--short f.protocol both.client", client, 1, output)
}

test "--short leaves summaries and notes alone" with scenarios {
  client = `
    fn main() {
      let c = Cursor.query("q")
      if has_more(c) { c.next() } else { c.next() }
    }
    fn has_more(c: Cursor) { return c.has_next() }
    fn unused(s: Socket) { s.close() }
    `

  output = """
    rows.client:5:4: summary of `has_more`
      c: unknown -> true ready | false done
      c: ready -> (illegal)
      c: done -> (illegal)

    rows.client:6:4: summary of `unused`
      s: fresh -> (illegal)
      s: connected -> closed
      s: closed -> (illegal)

    rows.client:3:40: illegal call: `c.next()` when the Cursor may be in state done
      rows.client:2:18: `Cursor.query()` creates it in state unknown
      rows.client:2:7: `c` now refers to it
      rows.client:3:6: `has_more()` takes it from unknown to done
      rows.client:3:6: this condition is false
      rows.client:3:40: `c.next()` needs state ready

    rows.client:6:4: note: no object reaches `s` in `unused`, so the calls on it weren't checked
    Checked 3 functions, and found 1 problem.
    """

  expect_output("--short --summaries io.protocol rows.client", client, 1, output)
}

test "a short path still starts at the creation and ends at the fault, inside helpers too"
    with scenarios {
  client = `
    fn main() {
      let f = make()
      f.close()
      peek(f)
    }
    fn make() -> File { return open_log() }
    fn open_log() -> File { let log = File.open() return log }
    fn peek(file: File) { if ? { look(file) } }
    fn look(file: File) { let same = file same.read() }
    `

  output = """
    c:9:44: illegal call: `same.read()` when the File may be in state closed
          c:7:40: `File.open()` creates it in state opened
      c:2:11: `make()` returns it in state opened
      c:2:7: `f` now refers to it
      c:3:5: `f.close()` takes it from opened to closed
      c:4:3: it's passed to `peek()` as `file`
          c:9:44: `same.read()` needs state opened

    Checked 5 functions, and found 1 problem.
    """

  expect_output("--short io.protocol c", client, 1, output)
}

// Works out the short output from the text of the full one, by the words of README.md.
fn shorten_text(output: Str) -> Text {
  var short = ""
  lines = output.lines()
  for at, line in lines {
    is_handover = line.contains(": it's passed to ")
    is_left_out = line.starts_with("    ") or (is_handover and not ends_inside(lines[at + 1..]))
    if not is_left_out or lasting_phrases.any(phrase => line.contains(phrase)) {
      short.add("{line}\n")
    }
  }

  short
}

// Returns whether the rest of a path is all inside helpers.
fn ends_inside(lines: [Str]) -> Bool {
  next = lines.first_where(line => not line.starts_with("    ")) else return true
  next.is_empty() or next.starts_with("  note: ")
}

const lasting_phrases: List<Text> = ["creates it", "needs state", "doesn't count as finishing it"]

test "--short leaves just those lines out of a random program's output" with scenarios {
  set_time_limit(120s)
  var kept_in_helpers = Set<Text>()
  for seed in 0..200 {
    style = Style {
      has_cycles: seed % 2 == 0,
      is_uniform: seed % 7 > 0,
      is_tidy: seed % 3 == 0,
      has_flags: seed >= 100,
    }

    sample = random_programs.generate(seed, style)
    options = if seed % 5 == 0 { "--summaries" } else { "" }
    full = run_sample(options, sample)
    short = run_sample("{options} --short", sample)
    expect short == CommandResult { ..full, stdout: shorten_text(full.stdout) }

    for line in short.stdout.lines().filter(each => each.starts_with("    ")) {
      kept_in_helpers.extend(lasting_phrases.filter(phrase => line.contains(phrase)))
    }
  }

  expect kept_in_helpers == Set.of(lasting_phrases)
}

test "a short path keeps its notes" with scenarios {
  var aliases = "fn main() \{ let a = File.open() let b = File.open()"
  for n in 0..8 { aliases.add(" let h{n} = a if ? \{ h{n} = b }") }
  client = each("{aliases} a.close() }", copied_flags(7))
  short = run_client("--short lib c", client)
  expect short.stdout.contains("so this path may be impossible")
    and short == run_client("lib c", client)
}

// The tests from here on are the cases that came with the report of five faults.
test "an ambiguous argument's flag counts for the other callers, in either order" with scenarios {
  client = `
    fn first() {
      let x = F.open() let y = F.open() y.close()
      let r: F
      if ? { r = y } else { r = x }
      close_one(r, F.open(), false)
      x.close()
    }
    fn second() { let x = F.open() let y = F.open() y.close() close_one(x, y, true) }
    fn close_one(p: F, q: F, k) { let r = q if k { r = p } r.close() }
    `

  output = """
    arms.client:8:81: uncertain cleanup: the F is finished only through an ambiguous reference
      arms.client:8:25: `F.open()` creates it in state o
      arms.client:8:19: `x` now refers to it
      arms.client:8:59: it's passed to `close_one()` as `p`
        arms.client:9:44: this condition is true
        arms.client:9:48: `r` now refers to it
        arms.client:9:58: `r.close()` doesn't count as finishing it, since the reference could mean another object
      arms.client:8:59: `close_one()` leaves it in state o
      arms.client:8:81: `second` returns, and nothing refers to it any more

    Checked 3 functions, and found 1 problem.
    """

  arms = each("\{ r = y } else \{ r = x }", "\{ r = x } else \{ r = y }")
  swapped = client.replace("\{ r = y } else \{ r = x }", arms)
  expect_output("f.protocol arms.client", swapped, 1, output)
}

test "a log may be rotated, though either of two calls opens the next" with scenarios {
  client = `
    fn main() {
      let log = F.open()
      while ? {
        let next: F
        if ? { next = F.open("a") } else { next = F.open("b") }
        log.close()
        log = next
      }
      log.close()
    }
    `

  output = "Checked 1 function, and found no problems."

  expect_output("f.protocol rotate.client", client, 0, output)
}

test "a reference that may mean the old log or the new one is ambiguous" with scenarios {
  client = `
    fn main() {
      let log = F.open()
      while ? {
        let next = F.open()
        let one = log
        if ? { one = next next = log }
        one.close()
        log = next
      }
      log.close()
    }
    `

  output = """
    either.client:9:3: uncertain cleanup: the F is finished only through an ambiguous reference
      either.client:2:15: `F.open()` creates it in state o
      either.client:2:7: `log` now refers to it
      either.client:3:9: this condition is true
      either.client:5:9: `one` now refers to it
      either.client:6:8: this condition is false
      either.client:7:9: `one.close()` doesn't count as finishing it, since the reference could mean another object
      either.client:8:5: `log` no longer refers to it
      either.client:9:3: the last variable that refers to it goes out of scope

    either.client:9:3: uncertain cleanup: the F is finished only through an ambiguous reference
      either.client:4:18: `F.open()` creates it in state o
      either.client:4:9: `next` now refers to it
      either.client:6:8: this condition is true
      either.client:6:12: `one` now refers to it
      either.client:6:23: `next` no longer refers to it
      either.client:7:9: `one.close()` doesn't count as finishing it, since the reference could mean another object
      either.client:9:3: the last variable that refers to it goes out of scope

    Checked 1 function, and found 2 problems.
    """

  expect_output("f.protocol either.client", client, 1, output)
}

test "a flag that goes with the object's origin isn't forgotten in a helper" with scenarios {
  client = `
    fn main(mine, a, b, c, d, e, g) {
      let f: F
      if mine { f = F.open("new") } else { f = F.open("old") }
      if a {} if b {} if c {} if d {} if e {} if g {}
      use(f, mine, a, b, c, d, e, g)
      if not mine { f.close() }
    }
    fn use(f: F, mine, a, b, c, d, e, g) {
      if a or b or c or d or e or g { f.read() }
      if mine { f.close() }
    }
    `

  output = "Checked 2 functions, and found no problems."

  expect_output("f.protocol origin.client", client, 0, output)
}

test "nor is one that goes with its names" with scenarios {
  client = `
    fn main(mine, a, b, c, d, e, g) {
      let f = F.open()
      let spare = F.open()
      spare.close()
      if mine { spare = f }
      if a {} if b {} if c {} if d {} if e {} if g {}
      use(f, mine, a, b, c, d, e, g)
      if not mine { f.close() }
    }
    fn use(f: F, mine, a, b, c, d, e, g) {
      if a or b or c or d or e or g { f.read() }
      if mine { f.close() }
    }
    `

  output = "Checked 2 functions, and found no problems."

  expect_output("f.protocol names.client", client, 0, output)
}

test "nor one that goes with its state, though the helpers aren't given the object" with scenarios {
  client = `
    fn main(a, b, c, d, e, g) {
      let f = F.open()
      let closed = false
      if ? { f.close() closed = true }
      if a {} if b {} if c {} if d {} if e {} if g {}
      if needs_close(closed, a, b, c, d, e, g) { f.close() }
    }
    fn needs_close(closed, a, b, c, d, e, g) { return decide(closed, a, b, c, d, e, g) }
    fn decide(closed, a, b, c, d, e, g) {
      if a or b or c or d or e or g {}
      return not closed
    }
    `

  output = "Checked 3 functions, and found no problems."

  expect_output("f.protocol state.client", client, 0, output)
}

test "a short path that ends inside a helper says which call led there" with scenarios {
  say = `
    fn main() {
      let s = Socket.create()
      dial(s)
      say(s)
      s.close()
      say(s)
    }
    fn dial(s: Socket) { while true { try { s.connect() return } catch { } } }
    fn say(s: Socket) { line(s) }
    fn line(s: Socket) { s.send("x") }
    `

  twice = `
    fn main() {
      let f = make()
      twice(f, f)
    }
    fn make() -> F { return F.open() }
    fn twice(a: F, b: F) { shut(a) shut(b) }
    fn shut(f: F) { f.close() }
    `

  output = """
    say.client:10:24: illegal call: `s.send()` when the Socket may be in state closed
      say.client:2:18: `Socket.create()` creates it in state fresh
      say.client:2:7: `s` now refers to it
      say.client:3:3: `dial()` takes it from fresh to connected
      say.client:4:3: `say()` leaves it in state connected
      say.client:5:5: `s.close()` takes it from connected to closed
      say.client:6:3: it's passed to `say()` as `s`
          say.client:10:24: `s.send()` needs state connected

    twice.client:7:19: illegal call: `f.close()` when the F may be in state c
        twice.client:5:27: `F.open()` creates it in state o
      twice.client:2:11: `make()` returns it in state o
      twice.client:2:7: `f` now refers to it
      twice.client:3:3: it's passed to `twice()` as `a` and `b`
          twice.client:7:19: `f.close()` needs state o

    Checked 8 functions, and found 2 problems.
    """

  expect run_with("--short io.protocol f.protocol say.client twice.client", [
    ("say.client", say),
    ("twice.client", twice),
  ]) == CommandResult { exit_code: 1, stdout: "{output}\n" }
}
