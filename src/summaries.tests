import ./lower
import ./samples

test "each parameter has a row for each state" {
  client = `
    fn save(f: File, text) { try { f.write(text) } finally { f.close() } }
    fn outer(f: File) -> File { save(f, 1) return File.open() }
    fn pick(s: Socket) -> Socket { if ? { return s } s.close() while true {} }
    fn spin(c: Cursor) { spin(c) }
    fn main() {}
    `

  graph = lower.build(program.parse([samples.library, client]))
  var analyzed = analysis.run(graph)
  expected = """
    c:1:4: summary of `save`
      f: opened -> closed | throws closed
      f: broken -> (illegal)
      f: closed -> (illegal)

    c:2:4: summary of `outer`
      f: opened -> closed | throws closed
      f: broken -> (illegal)
      f: closed -> (illegal)
      new File -> opened

    c:3:4: summary of `pick`
      s: fresh -> (illegal)
      s: connected -> connected (returned)
      s: closed -> closed (returned)

    c:4:4: summary of `spin`
      c: unknown -> (never ends)
      c: ready -> (never ends)
      c: done -> (never ends)
    """

  expect describe(edit analyzed, ["lib", "c"]) == "{expected}\n\n"
}

test "a summary doesn't count on cleanup through an ambiguous reference" {
  client = `fn both(a: File, b: File) { if ? { let t = a a = b b = t } a.close() b.close() }`
  graph = lower.build(program.parse([samples.library, client]))
  var analyzed = analysis.run(graph)
  expect describe(edit analyzed, ["lib", "c"]).lines()[1]
    == "  a: opened -> opened (uncertain cleanup) | closed"
}
