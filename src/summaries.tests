import ./samples { graph_of, maybe_swap }

fn summaries_of(client: Str) -> Text {
  graph = graph_of(client)
  var analyzed = analysis.run(graph)
  describe(edit analyzed, ["lib", "c"])
}

fn rows(client: Str) -> List<Text> {
  summaries_of(client).lines().filter(line => line.starts_with(" ")).map(line => "{line.trim()}")
}

fn first_row(client: Str) -> Text { rows(client)[0] }

test "each parameter has a row for each state" {
  client = `
    fn save(f: File, text) { try { f.write(text) } finally { f.close() } }
    fn outer(f: File) -> File { save(f, 1) return File.open() }
    fn pick(s: Socket) -> Socket { if ? { return s } s.close() while true {} }
    fn spin(c: Cursor) { spin(c) }
    fn main() {}
    `

  expected = """
    c:1:4: summary of `save`
      f: opened -> closed | throws closed
      f: broken -> (illegal)
      f: closed -> (illegal)

    c:2:4: summary of `outer`
      f: opened -> closed | throws closed
      f: broken -> (illegal)
      f: closed -> (illegal)
      new File -> opened

    c:3:4: summary of `pick`
      s: fresh -> (illegal)
      s: connected -> connected (returned)
      s: closed -> closed (returned)

    c:4:4: summary of `spin`
      c: unknown -> (never ends)
      c: ready -> (never ends)
      c: done -> (never ends)
    """

  expect summaries_of(client) == "{expected}\n\n"
}

test "a summary doesn't count on cleanup through an ambiguous reference" {
  client = "fn both(a: File, b: File) \{ {maybe_swap} a.close() b.close() }"
  expect summaries_of(client).lines()[1] == "  a: opened -> opened (uncertain cleanup) | closed"
}

test first_row {
  `fn f(c: Cursor) { return not c.has_next() }`         => "c: unknown -> false ready | true done"
  `fn f(c: Cursor, p) { return c.has_next() and p }`    => "c: unknown -> ready | false done"
  `fn f(c: Cursor) { if c.has_next() { return true } }` => "c: unknown -> true ready | done"
  `fn f(c: Cursor) { if ? { return true } }`            => "c: unknown -> unknown"
  `fn f(a: File) { a.write() return true }`             => "a: opened -> true opened | throws broken"
  `fn f(a: File, p) { if p { a.close() } return p }`    => "a: opened -> false opened | true closed"
  `fn f(a: File, p) { if p { a.close() } a.read() }`    => "a: opened -> (illegal)"
}

test "a row keeps a flag that goes with the object's state, among too many others" {
  client = `
    fn finish(f: File, a, b, c, d, e, g) {
      let closed = false
      if ? { f.close() closed = true }
      if a {} if b {} if c {} if d {} if e {} if g {}
      if ask(closed, a, b, c, d, e, g) { f.close() }
    }
    fn ask(closed, a, b, c, d, e, g) { return decide(closed, a, b, c, d, e, g) }
    fn decide(closed, a, b, c, d, e, g) { if a or b or c or d or e or g {} return not closed }
    `

  expect first_row(client) == "f: opened -> closed"
}

test "the values that a row tries don't make a reference ambiguous for the callers" {
  client = `
    fn shut(a: File, b: File, p) { let x = a if p { x = b } x.close() }
    fn shut_first(a: File, b: File) { shut(a, b, false) }
    `

  expect rows(client).filter(row => row.starts_with("a: opened"))
    == ["a: opened -> opened | opened (uncertain cleanup) | closed", "a: opened -> closed"]
}
