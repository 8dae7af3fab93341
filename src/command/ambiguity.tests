// References that could mean either of two objects, in `finally` blocks, helpers and loops.
import server/scenarios
import ./machine { expect_output, run_client }

test "an early return doesn't hide a swap from the finally block" with scenarios {
  client = `
    protocol F { new open -> o  state o { close -> c }  final state c }
    fn main() {
      let a = F.open(); let b = F.open()
      try { if ? { let t = a; a = b; b = t; return } } finally { a.close(); b.close() }
    }
    `

  result = run_client("c", client)
  headline = "uncertain cleanup: the F is finished only through an ambiguous reference"
  expect result.exit_code == 1
  expect result.stdout.lines().filter(line => line.starts_with("c:"))
    == ["c:4:83: {headline}", "c:4:83: {headline}", "c:5:1: {headline}", "c:5:1: {headline}"]
}

test "a reference that depends on a flag is ambiguous inside a helper too" with scenarios {
  client = `
    protocol F { new open -> o  state o { read -> o  close -> c }  final state c }
    fn main(second) {
      let a = F.open()
      let b = F.open()
      shut(a, b, second)
      if second { a.close() } else { b.close() }
    }
    fn shut(p: F, q: F, second) {
      let x = p
      if second { x = q }
      x.close()
    }
    `

  output = """
    pick.client:7:1: uncertain cleanup: the F is finished only through an ambiguous reference
      pick.client:3:13: `F.open()` creates it in state o
      pick.client:3:7: `a` now refers to it
      pick.client:5:3: it's passed to `shut()` as `p`
        pick.client:9:7: `x` now refers to it
        pick.client:10:6: this condition is false
        pick.client:11:5: `x.close()` doesn't count as finishing it, since the reference could mean another object
      pick.client:5:3: `shut()` leaves it in state o
      pick.client:6:6: this condition is false
      pick.client:7:1: `main` returns, and nothing refers to it any more

    pick.client:7:1: uncertain cleanup: the F is finished only through an ambiguous reference
      pick.client:4:13: `F.open()` creates it in state o
      pick.client:4:7: `b` now refers to it
      pick.client:5:3: it's passed to `shut()` as `q`
        pick.client:10:6: this condition is true
        pick.client:10:15: `x` now refers to it
        pick.client:11:5: `x.close()` doesn't count as finishing it, since the reference could mean another object
      pick.client:5:3: `shut()` leaves it in state o
      pick.client:6:6: this condition is true
      pick.client:7:1: `main` returns, and nothing refers to it any more

    Checked 2 functions, and found 2 problems.
    """

  expect_output("pick.client", client, 1, output)
}

test "an ambiguous argument's flag counts for the other callers, in either order" with scenarios {
  client = `
    fn first() {
      let x = F.open() let y = F.open() y.close()
      let r: F
      if ? { r = y } else { r = x }
      close_one(r, F.open(), false)
      x.close()
    }
    fn second() { let x = F.open() let y = F.open() y.close() close_one(x, y, true) }
    fn close_one(p: F, q: F, k) { let r = q if k { r = p } r.close() }
    `

  output = """
    arms.client:8:81: uncertain cleanup: the F is finished only through an ambiguous reference
      arms.client:8:25: `F.open()` creates it in state o
      arms.client:8:19: `x` now refers to it
      arms.client:8:59: it's passed to `close_one()` as `p`
        arms.client:9:44: this condition is true
        arms.client:9:48: `r` now refers to it
        arms.client:9:58: `r.close()` doesn't count as finishing it, since the reference could mean another object
      arms.client:8:59: `close_one()` leaves it in state o
      arms.client:8:81: `second` returns, and nothing refers to it any more

    Checked 3 functions, and found 1 problem.
    """

  arms = each("\{ r = y } else \{ r = x }", "\{ r = x } else \{ r = y }")
  swapped = client.replace("\{ r = y } else \{ r = x }", arms)
  expect_output("f.protocol arms.client", swapped, 1, output)
}

test "a log may be rotated, though either of two calls opens the next" with scenarios {
  client = `
    fn main() {
      let log = F.open()
      while ? {
        let next: F
        if ? { next = F.open("a") } else { next = F.open("b") }
        log.close()
        log = next
      }
      log.close()
    }
    `

  output = "Checked 1 function, and found no problems."

  expect_output("f.protocol rotate.client", client, 0, output)
}

test "a reference that may mean the old log or the new one is ambiguous" with scenarios {
  client = `
    fn main() {
      let log = F.open()
      while ? {
        let next = F.open()
        let one = log
        if ? { one = next next = log }
        one.close()
        log = next
      }
      log.close()
    }
    `

  output = """
    either.client:9:3: uncertain cleanup: the F is finished only through an ambiguous reference
      either.client:2:15: `F.open()` creates it in state o
      either.client:2:7: `log` now refers to it
      either.client:3:9: this condition is true
      either.client:5:9: `one` now refers to it
      either.client:6:8: this condition is false
      either.client:7:9: `one.close()` doesn't count as finishing it, since the reference could mean another object
      either.client:8:5: `log` no longer refers to it
      either.client:9:3: the last variable that refers to it goes out of scope

    either.client:9:3: uncertain cleanup: the F is finished only through an ambiguous reference
      either.client:4:18: `F.open()` creates it in state o
      either.client:4:9: `next` now refers to it
      either.client:6:8: this condition is true
      either.client:6:12: `one` now refers to it
      either.client:6:23: `next` no longer refers to it
      either.client:7:9: `one.close()` doesn't count as finishing it, since the reference could mean another object
      either.client:9:3: the last variable that refers to it goes out of scope

    Checked 1 function, and found 2 problems.
    """

  expect_output("f.protocol either.client", client, 1, output)
}

// README.md lists the next two among the reports that may be wrong. Both clients are correct.
test "a loop that keeps two older logs gets uncertain cleanups, since they count as one"
    with scenarios {
  client = `
    fn main() {
      let oldest = F.open() let older = F.open()
      while ? {
        let log = F.open()
        oldest.close()
        oldest = older
        older = log
      }
      oldest.close() older.close()
    }
    `

  expect problems_in(client)
    == ["c:6:5: uncertain cleanup", "c:6:5: uncertain cleanup", "c:10:1: uncertain cleanup"]
}

test "so does closing both logs after a break, if two arms make the new one under different names"
    with scenarios {
  client = `
    fn main() {
      let log = F.open()
      let next: F
      while true {
        if ? { let a = F.open() next = a } else { let b = F.open() next = b }
        if ? { break }
        log.close()
        log = next
      }
      log.close() next.close()
    }
    `

  expect problems_in(client) == ["c:11:1: uncertain cleanup", "c:11:1: uncertain cleanup"]
  expect problems_in(client.replace("let b = F.open() next = b", "let a = F.open() next = a"))
    .is_empty()
}

// Returns the place and the kind of each report.
fn problems_in(client: Str) -> List<Text> {
  run_client("f.protocol c", client).stdout
    .lines()
    .filter(line => line.starts_with("c:"))
    .map(line => "{line.cut_text(": the ").0}")
}
