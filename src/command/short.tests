// What --short leaves out of a path, and what it keeps.
import server/scenarios { CommandResult }
import ../random_programs { Style }
import ./machine { expect_output, run_sample, run_with }

test "a short path has just the steps of the object's own function" with scenarios {
  client = `
    fn main() {
      let s = Socket.create()
      deliver(s)
      s.send("bye")
    }
    fn deliver(s: Socket) {
      dial(s)
      s.send("mail")
      hang_up(s)
    }
    fn dial(s: Socket) {
      while true {
        try { s.connect() return } catch { }
      }
    }
    fn hang_up(s: Socket) {
      let line = s
      line.send("quit")
      line.close()
    }
    `

  short = """
    send.client:4:5: illegal call: `s.send()` when the Socket may be in state closed
      send.client:2:18: `Socket.create()` creates it in state fresh
      send.client:2:7: `s` now refers to it
      send.client:3:3: `deliver()` takes it from fresh to closed
      send.client:4:5: `s.send()` needs state connected

    Checked 4 functions, and found 1 problem.
    """

  full = """
    send.client:4:5: illegal call: `s.send()` when the Socket may be in state closed
      send.client:2:18: `Socket.create()` creates it in state fresh
      send.client:2:7: `s` now refers to it
      send.client:3:3: it's passed to `deliver()` as `s`
        send.client:7:3: it's passed to `dial()` as `s`
          send.client:13:13: `s.connect()` takes it from fresh to connected
          send.client:13:23: `return` is reached
        send.client:7:3: `dial()` takes it from fresh to connected
        send.client:8:5: `s.send()` leaves it in state connected
        send.client:9:3: it's passed to `hang_up()` as `s`
          send.client:17:7: `line` now refers to it
          send.client:18:8: `line.send()` leaves it in state connected
          send.client:19:8: `line.close()` takes it from connected to closed
        send.client:9:3: `hang_up()` takes it from connected to closed
      send.client:3:3: `deliver()` takes it from fresh to closed
      send.client:4:5: `s.send()` needs state connected

    Checked 4 functions, and found 1 problem.
    """

  expect_output("--short io.protocol send.client", client, 1, short)
  expect_output("io.protocol send.client", client, 1, full)
  expect_output("io.protocol --short send.client", client, 1, short)
}

test "a short path says that a helper throws" with scenarios {
  client = `
    fn main() {
      let f = File.open("out")
      save(f)
      f.close()
    }
    fn save(f: File) { header(f) }
    fn header(f: File) { f.write("title") }
    `

  output = """
    save.client:3:3: abandoned resource: the File may be left in state broken
      save.client:2:16: `File.open()` creates it in state opened
      save.client:2:7: `f` now refers to it
      save.client:3:3: `save()` throws, and takes it from opened to broken
      save.client:3:3: the error leaves `main`, and nothing refers to it any more

    Checked 3 functions, and found 1 problem.
    """

  expect_output("io.protocol save.client --short", client, 1, output)
}

test "a short path keeps its conditions, and combining flags adds none" with scenarios {
  client = `
    fn main(quick, quiet) {
      let a = F.open()
      let both = quick and quiet
      look(a)
      if both { a.close() }
      if not quick { a.close() }
    }
    fn look(f: F) { f.read() }
    `

  output = """
    both.client:7:1: abandoned resource: the F may be left in state o
      both.client:2:13: `F.open()` creates it in state o
      both.client:2:7: `a` now refers to it
      both.client:4:3: `look()` leaves it in state o
      both.client:5:6: this condition is false
      both.client:6:10: this condition is true
      both.client:7:1: `main` returns, and nothing refers to it any more

    Checked 2 functions, and found 1 problem.
    """

  expect_output("--short f.protocol both.client", client, 1, output)
}

test "a short path still starts at the creation and ends at the fault, inside helpers too"
    with scenarios {
  client = `
    fn main() {
      let f = make()
      f.close()
      peek(f)
    }
    fn make() -> File { return open_log() }
    fn open_log() -> File { let log = File.open() return log }
    fn peek(file: File) { if ? { look(file) } }
    fn look(file: File) { let same = file same.read() }
    `

  output = """
    c:9:44: illegal call: `same.read()` when the File may be in state closed
          c:7:40: `File.open()` creates it in state opened
      c:2:11: `make()` returns it in state opened
      c:2:7: `f` now refers to it
      c:3:5: `f.close()` takes it from opened to closed
      c:4:3: it's passed to `peek()` as `file`
          c:9:44: `same.read()` needs state opened

    Checked 5 functions, and found 1 problem.
    """

  expect_output("--short io.protocol c", client, 1, output)
}

test "a short path that ends inside a helper says which call led there" with scenarios {
  say = `
    fn main() {
      let s = Socket.create()
      dial(s)
      say(s)
      s.close()
      say(s)
    }
    fn dial(s: Socket) { while true { try { s.connect() return } catch { } } }
    fn say(s: Socket) { line(s) }
    fn line(s: Socket) { s.send("x") }
    `

  twice = `
    fn main() {
      let f = make()
      twice(f, f)
    }
    fn make() -> F { return F.open() }
    fn twice(a: F, b: F) { shut(a) shut(b) }
    fn shut(f: F) { f.close() }
    `

  output = """
    say.client:10:24: illegal call: `s.send()` when the Socket may be in state closed
      say.client:2:18: `Socket.create()` creates it in state fresh
      say.client:2:7: `s` now refers to it
      say.client:3:3: `dial()` takes it from fresh to connected
      say.client:4:3: `say()` leaves it in state connected
      say.client:5:5: `s.close()` takes it from connected to closed
      say.client:6:3: it's passed to `say()` as `s`
          say.client:10:24: `s.send()` needs state connected

    twice.client:7:19: illegal call: `f.close()` when the F may be in state c
        twice.client:5:27: `F.open()` creates it in state o
      twice.client:2:11: `make()` returns it in state o
      twice.client:2:7: `f` now refers to it
      twice.client:3:3: it's passed to `twice()` as `a` and `b`
          twice.client:7:19: `f.close()` needs state o

    Checked 8 functions, and found 2 problems.
    """

  expect run_with("--short io.protocol f.protocol say.client twice.client", [
    ("say.client", say),
    ("twice.client", twice),
  ]) == CommandResult { exit_code: 1, stdout: "{output}\n" }
}

test "a call that doesn't count stays, and two callers' flags make it ambiguous for both"
    with scenarios {
  client = `
    fn shut(p: F, q: F, second) {
      let x = p
      if second { x = q }
      x.close()
    }
    fn one() {
      let a = F.open()
      let b = F.open()
      shut(a, b, true)
      a.close()
    }
    fn two() {
      let a = F.open()
      let b = F.open()
      shut(a, b, false)
      b.close()
    }
    `

  output = """
    pick.client:11:1: uncertain cleanup: the F is finished only through an ambiguous reference
      pick.client:8:13: `F.open()` creates it in state o
      pick.client:8:7: `b` now refers to it
        pick.client:4:5: `x.close()` doesn't count as finishing it, since the reference could mean another object
      pick.client:9:3: `shut()` leaves it in state o
      pick.client:11:1: `one` returns, and nothing refers to it any more

    pick.client:17:1: uncertain cleanup: the F is finished only through an ambiguous reference
      pick.client:13:13: `F.open()` creates it in state o
      pick.client:13:7: `a` now refers to it
        pick.client:4:5: `x.close()` doesn't count as finishing it, since the reference could mean another object
      pick.client:15:3: `shut()` leaves it in state o
      pick.client:17:1: `two` returns, and nothing refers to it any more

    Checked 3 functions, and found 2 problems.
    """

  expect_output("--short f.protocol pick.client", client, 1, output)
}

test "--short leaves summaries and notes alone" with scenarios {
  client = `
    fn main() {
      let c = Cursor.query("q")
      if has_more(c) { c.next() } else { c.next() }
    }
    fn has_more(c: Cursor) { return c.has_next() }
    fn unused(s: Socket) { s.close() }
    `

  output = """
    rows.client:5:4: summary of `has_more`
      c: unknown -> true ready | false done
      c: ready -> (illegal)
      c: done -> (illegal)

    rows.client:6:4: summary of `unused`
      s: fresh -> (illegal)
      s: connected -> closed
      s: closed -> (illegal)

    rows.client:3:40: illegal call: `c.next()` when the Cursor may be in state done
      rows.client:2:18: `Cursor.query()` creates it in state unknown
      rows.client:2:7: `c` now refers to it
      rows.client:3:6: `has_more()` takes it from unknown to done
      rows.client:3:6: this condition is false
      rows.client:3:40: `c.next()` needs state ready

    rows.client:6:4: note: no object reaches `s` in `unused`, so the calls on it weren't checked
    Checked 3 functions, and found 1 problem.
    """

  expect_output("--short --summaries io.protocol rows.client", client, 1, output)
}

// Works out the short output from the text of the full one, by the words of README.md.
fn shorten_text(output: Str) -> Text {
  var short = ""
  lines = output.lines()
  for at, line in lines {
    is_handover = line.contains(": it's passed to ")
    is_left_out = line.starts_with("    ") or (is_handover and not ends_inside(lines[at + 1..]))
    if not is_left_out or lasting_phrases.any(phrase => line.contains(phrase)) {
      short.add("{line}\n")
    }
  }

  short
}

// Returns whether the rest of a path is all inside helpers.
fn ends_inside(lines: [Str]) -> Bool {
  next = lines.first_where(line => not line.starts_with("    ")) else return true
  next.is_empty() or next.starts_with("  note: ")
}

const lasting_phrases: List<Text> = ["creates it", "needs state", "doesn't count as finishing it"]

test "--short leaves just those lines out of a random program's output" with scenarios {
  set_time_limit(120s)
  var kept_in_helpers = Set<Text>()
  for seed in 0..200 {
    style = Style {
      has_cycles: seed % 2 == 0,
      is_uniform: seed % 7 > 0,
      is_tidy: seed % 3 == 0,
      has_flags: seed >= 100,
    }

    sample = random_programs.generate(seed, style)
    options = if seed % 5 == 0 { "--summaries" } else { "" }
    full = run_sample(options, sample)
    short = run_sample("{options} --short", sample)
    expect short == CommandResult { ..full, stdout: shorten_text(full.stdout) }

    for line in short.stdout.lines().filter(each => each.starts_with("    ")) {
      kept_in_helpers.extend(lasting_phrases.filter(phrase => line.contains(phrase)))
    }
  }

  expect kept_in_helpers == Set.of(lasting_phrases)
}
