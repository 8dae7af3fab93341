// Clients with more aliases or flags than the checker keeps apart.
import server/scenarios
import ./machine { expect_output, run_client }

test "a report says so if its path was merged with others" with scenarios {
  var client = "fn main() \{ let a = File.open() let b = File.open()"
  for n in 0..8 { client.add(" let h{n} = a if ? \{ h{n} = b }") }
  client.add(" a.close() }")
  expect run_client("lib c", client).stdout
    .ends_with("so this path may be impossible\n\nChecked 1 function, and found 1 problem.\n")
}

test "a merged path says which variables only may refer to the object" with scenarios {
  client = `
    fn main() {
      let a = F.open()
      let b = F.open()
      let h0 = a if ? { h0 = b }
      let h1 = a if ? { h1 = b }
      let h2 = a if ? { h2 = b }
      let h3 = a if ? { h3 = b }
      let h4 = a if ? { h4 = b }
      let h5 = a if ? { h5 = b }
      a.close()
    }
    `

  output = """
    aliases.client:11:1: abandoned resource: the F may be left in state o
      aliases.client:3:13: `F.open()` creates it in state o
      aliases.client:3:7: `b` now refers to it
      aliases.client:4:17: this condition is false
      aliases.client:5:17: this condition is false
      aliases.client:6:17: this condition is false
      aliases.client:7:17: this condition is false
      aliases.client:8:17: this condition is false
      aliases.client:9:17: this condition is true
      aliases.client:9:21: `h5` may now refer to it
      aliases.client:11:1: `main` returns, and nothing refers to it any more
      note: it has too many possible aliases to keep apart, so this path may be impossible

    Checked 1 function, and found 1 problem.
    """

  expect_output("f.protocol aliases.client", client, 1, output)
}

// Without flags, the 64 aliasings of the first branch are merged among themselves. With them there
// are only 32, which are merged later, along with the other branch's.
test "a program that passes without its flags passes, however its aliases are merged"
    with scenarios {
  client = `
    fn main() {
      let a = File.open() let b = File.open() let never = false
      {
        let h = a let i = a let j = a let k = a let l = a let m = a
        if ? {
          if ? { h = b } if ? { i = b } if ? { j = b } if ? { k = b } if ? { l = b }
          if never { m = b }
          a.read()
        } else {
          let t = a a = b b = t
        }
      }
      while true {}
    }
    `

  expect_output("lib c", client, 0, "Checked 1 function, and found no problems.")
  expect run_client("lib c", client.replace("while true \{}", "")).exit_code == 1
}

// Copies each parameter, and uses a closed file only if some copy differs from its original.
fn copied_flags(count: Int) -> Text {
  numbers = List.filled_by(count, n => n)
  parameters = numbers.map(n => "p{n}").join(", ")
  copies = numbers.map(n => "let q{n} = p{n}").join(" ")
  tests = numbers.map(n => "if p{n} and not q{n} \{ f.read() }").join(" ")
  "fn main({parameters}) \{ let f = File.open() f.close() {copies} f.close() {tests} }"
}

test "a report says so if it rests on a forgotten flag, which takes 65 combinations"
    with scenarios {
  note = "\n  note: it depends on too many flags to keep apart, so this path may be impossible"
  exact = run_client("lib c", copied_flags(6)).stdout
  expect exact.ends_with(
    "`f.close()` needs state opened or broken\n\nChecked 1 function, and found 1 problem.\n"
  )

  reports = run_client("lib c", copied_flags(7)).stdout.split_text("\n\n").map(each => "{each}")
  expect reports.size > 2 and reports[0].ends_with("`f.close()` needs state opened or broken")
  expect reports[1..reports.size - 1].all(each => each.ends_with(note))
}

test "a path that needs a forgotten flag to differ from its copy has the note" with scenarios {
  client = `
    fn main(p0, p1, p2, p3, p4, p5, p6) {
      let f = F.open()
      f.close()
      let q0 = p0
      let q1 = p1
      let q2 = p2
      let q3 = p3
      let q4 = p4
      let q5 = p5
      let q6 = p6
      if p0 and not q0 { f.read() }
      if p1 and q1 { }
      if p2 and q2 { }
      if p3 and q3 { }
      if p4 and q4 { }
      if p5 and q5 { }
      if p6 and q6 { }
    }
    `

  output = """
    flags.client:11:24: illegal call: `f.read()` when the F may be in state c
      flags.client:2:13: `F.open()` creates it in state o
      flags.client:2:7: `f` now refers to it
      flags.client:3:5: `f.close()` takes it from o to c
      flags.client:11:6: this condition is true
      flags.client:11:17: this condition is false
      flags.client:11:24: `f.read()` needs state o
      note: it depends on too many flags to keep apart, so this path may be impossible

    Checked 1 function, and found 1 problem.
    """

  expect_output("f.protocol flags.client", client, 1, output)
}

test "a short path keeps its notes" with scenarios {
  var aliases = "fn main() \{ let a = File.open() let b = File.open()"
  for n in 0..8 { aliases.add(" let h{n} = a if ? \{ h{n} = b }") }
  client = each("{aliases} a.close() }", copied_flags(7))
  short = run_client("--short lib c", client)
  expect short.stdout.contains("so this path may be impossible")
    and short == run_client("lib c", client)
}

test "two hundred flags don't hide the one that matters" with scenarios {
  names = List.filled_by(200, n => "o{n + 1}")
  client = """
    fn main({names.join(", ")}) \{
      let f = File.open("a")
      let closed = false
      try \{
        {names.map(name => "if {name} \{ f.write(1) }").join(" ")}
        if ? \{ f.close() closed = true }
        {names.map(name => "if {name} and not closed \{ f.read() }").join(" ")}
      } finally \{
        if not closed \{ f.close() }
      }
    }
    """

  expect_output("io.protocol many.client", client, 0, "Checked 1 function, and found no problems.")
}

test "a flag that goes with the object's origin isn't forgotten in a helper" with scenarios {
  client = `
    fn main(mine, a, b, c, d, e, g) {
      let f: F
      if mine { f = F.open("new") } else { f = F.open("old") }
      if a {} if b {} if c {} if d {} if e {} if g {}
      use(f, mine, a, b, c, d, e, g)
      if not mine { f.close() }
    }
    fn use(f: F, mine, a, b, c, d, e, g) {
      if a or b or c or d or e or g { f.read() }
      if mine { f.close() }
    }
    `

  output = "Checked 2 functions, and found no problems."

  expect_output("f.protocol origin.client", client, 0, output)
}

test "nor is one that goes with its names" with scenarios {
  client = `
    fn main(mine, a, b, c, d, e, g) {
      let f = F.open()
      let spare = F.open()
      spare.close()
      if mine { spare = f }
      if a {} if b {} if c {} if d {} if e {} if g {}
      use(f, mine, a, b, c, d, e, g)
      if not mine { f.close() }
    }
    fn use(f: F, mine, a, b, c, d, e, g) {
      if a or b or c or d or e or g { f.read() }
      if mine { f.close() }
    }
    `

  output = "Checked 2 functions, and found no problems."

  expect_output("f.protocol names.client", client, 0, output)
}

test "nor one that goes with its state, though the helpers aren't given the object" with scenarios {
  client = `
    fn main(a, b, c, d, e, g) {
      let f = F.open()
      let closed = false
      if ? { f.close() closed = true }
      if a {} if b {} if c {} if d {} if e {} if g {}
      if needs_close(closed, a, b, c, d, e, g) { f.close() }
    }
    fn needs_close(closed, a, b, c, d, e, g) { return decide(closed, a, b, c, d, e, g) }
    fn decide(closed, a, b, c, d, e, g) {
      if a or b or c or d or e or g {}
      return not closed
    }
    `

  output = "Checked 3 functions, and found no problems."

  expect_output("f.protocol state.client", client, 0, output)
}
