// The path that a report shows.
import server/scenarios
import ./machine { expect_output, run_client, run_with }

test "each report has a path from the object's creation" with scenarios {
  client = `
    fn main() {
      let f = File.open("a")
      let g = f
      g.write("text")
      g.close()
      f.read()
    }
    `

  output = """
    c:4:5: abandoned resource: the File may be left in state broken
      c:2:16: `File.open()` creates it in state opened
      c:2:7: `f` now refers to it
      c:3:7: `g` now refers to it
      c:4:5: `g.write()` throws, and takes it from opened to broken
      c:4:5: the error leaves `main`, and nothing refers to it any more

    c:6:5: illegal call: `f.read()` when the File may be in state closed
      c:2:16: `File.open()` creates it in state opened
      c:2:7: `f` now refers to it
      c:3:7: `g` now refers to it
      c:4:5: `g.write()` leaves it in state opened
      c:5:5: `g.close()` takes it from opened to closed
      c:6:5: `f.read()` needs state opened

    Checked 1 function, and found 2 problems.
    """

  expect_output("lib c", client, 1, output)
}

test "an abandoned object's path says how its last reference went" with scenarios {
  client = `
    fn overwritten() {
      let f = F.open()
      f = F.open()
      f.close()
    }
    fn never_kept() { F.open().read() }
    fn jumped_over() {
      while ? {
        let f = F.open()
        if ? { break }
        f.close()
      }
    }
    `

  output = """
    lost.client:3:3: abandoned resource: the F may be left in state o
      lost.client:2:13: `F.open()` creates it in state o
      lost.client:2:7: `f` now refers to it
      lost.client:3:3: `f` is overwritten, and nothing else refers to it

    lost.client:6:19: abandoned resource: the F may be left in state o
      lost.client:6:21: `F.open()` creates it in state o
      lost.client:6:28: `.read()` leaves it in state o
      lost.client:6:19: no variable keeps it

    lost.client:10:12: abandoned resource: the F may be left in state o
      lost.client:9:15: `F.open()` creates it in state o
      lost.client:9:9: `f` now refers to it
      lost.client:10:8: this condition is true
      lost.client:10:12: `break` is reached
      lost.client:10:12: the last variable that refers to it goes out of scope

    Checked 3 functions, and found 3 problems.
    """

  expect_output("f.protocol lost.client", client, 1, output)
}

test "a path goes into the helpers that make, change and misuse the object" with scenarios {
  client = `
    fn main() {
      let f = make()
      peek(same(f))
      if ? { finish(f) }
      peek(f)
      while true {}
    }
    fn make() -> File { return File.open() }
    fn same(file: File) -> File { return file }
    fn finish(file: File) { file.close() }
    fn peek(file: File) { file.read() }
    `

  output = """
    c:11:28: illegal call: `file.read()` when the File may be in state closed
        c:8:33: `File.open()` creates it in state opened
        c:8:21: `return` is reached
      c:2:11: `make()` returns it in state opened
      c:2:7: `f` now refers to it
      c:3:8: `same()` leaves it in state opened, and returns it
      c:3:3: `peek()` leaves it in state opened
      c:4:6: this condition is true
      c:4:10: it's passed to `finish()` as `file`
        c:10:30: `file.close()` takes it from opened to closed
      c:4:10: `finish()` takes it from opened to closed
      c:5:3: it's passed to `peek()` as `file`
        c:11:28: `file.read()` needs state opened

    Checked 5 functions, and found 1 problem.
    """

  expect_output("lib c", client, 1, output)
}

test "a path through helpers that each call the next three times stays short" with scenarios {
  var client =
    `protocol P { new make -> off final state off { flip -> on } state on { flip -> off } }`
  client.add("fn main() \{ f0(P.make()) } fn f40(p: P) \{ p.flip() }")
  for n in 0..40 { client.add("fn f{n}(p: P) \{ {"f{n + 1}(p) ".repeat(3)} }") }
  result = run_client("c", client)
  expect result.exit_code == 1 and result.stdout.lines().size < 400
}

test "an uncertain cleanup's path shows the call that doesn't count" with scenarios {
  client = `
    fn main() {
      let a = File.open()
      let h = a
      if ? { a.close() h = File.open() }
      h.close()
    }
    `

  output = """
    c:6:1: uncertain cleanup: the File is finished only through an ambiguous reference
      c:2:16: `File.open()` creates it in state opened
      c:2:7: `a` now refers to it
      c:3:7: `h` now refers to it
      c:4:6: this condition is false
      c:5:5: `h.close()` doesn't count as finishing it, since the reference could mean another object
      c:6:1: `main` returns, and nothing refers to it any more

    Checked 1 function, and found 1 problem.
    """

  expect_output("lib c", client, 1, output)
}

test "that path goes into the helper that makes the call" with scenarios {
  client = `
    fn main() {
      let a = File.open()
      let h = a
      if ? { a.close() h = File.open() }
      finish(h)
    }
    fn finish(f: File) { f.close() }
    `

  output = """
    c:6:1: uncertain cleanup: the File is finished only through an ambiguous reference
      c:2:16: `File.open()` creates it in state opened
      c:2:7: `a` now refers to it
      c:3:7: `h` now refers to it
      c:4:6: this condition is false
      c:5:3: it's passed to `finish()` as `f`
        c:7:24: `f.close()` doesn't count as finishing it, since the reference could mean another object
      c:5:3: `finish()` leaves it in state opened
      c:6:1: `main` returns, and nothing refers to it any more

    Checked 2 functions, and found 1 problem.
    """

  expect_output("lib c", client, 1, output)
}

test "an illegal call's path has a call that doesn't count only if it needs one" with scenarios {
  (call, is_needed) = each(("reset", true), ("restart", false))
  client = `
    protocol P {
      new make -> on
      state on { stop -> off }
      final state off { reset -> off }
      state paused { restart -> on }
    }
    fn main() {
      let a = P.make() let b = P.make() let x = a let y = b
      if ? { x = b y = a }
      x.stop() y.stop() use(a)
      while true {}
    }
    `

  helper = "fn use(p: P) \{ p.{call}() }"
  output = run_with("c helper", [("c", client), ("helper", helper)]).stdout
  expect output.contains("illegal call: `p.{call}()`") and output.ends_with("found 1 problem.\n")
  expect output.contains("doesn't count as finishing it") == is_needed
}
