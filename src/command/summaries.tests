// The rows that --summaries prints.
import server/scenarios
import ./machine { expect_output }

test "a summary shows the result that goes with each ending" with scenarios {
  client = `
    fn has_more(c: Cursor) { return c.has_next() }
    fn try_connect(s: Socket) { try { s.connect() return true } catch { return false } }
    fn say(s: Socket, last) { s.send("x") if last { s.close() } return last }
    fn poll(f: File) { return f.read() }
    fn make(connect) -> Socket { let s = Socket.create() if connect { s.connect() } return s }
    fn main() {
      let c = Cursor.query("q")
      while has_more(c) { c.next() }
      let f = File.open("a")
      try { poll(f) } finally { f.close() }
      let s = make(false)
      if try_connect(s) { say(s, true) }
    }
    `

  output = """
    sum.client:1:4: summary of `has_more`
      c: unknown -> true ready | false done
      c: ready -> (illegal)
      c: done -> (illegal)

    sum.client:2:4: summary of `try_connect`
      s: fresh -> false fresh | true connected
      s: connected -> (illegal)
      s: closed -> (illegal)

    sum.client:3:4: summary of `say`
      s: fresh -> (illegal)
      s: connected -> false connected | true closed
      s: closed -> (illegal)

    sum.client:4:4: summary of `poll`
      f: opened -> opened | throws broken
      f: broken -> (illegal)
      f: closed -> (illegal)

    sum.client:5:4: summary of `make`
      new Socket -> fresh | connected

    Checked 6 functions, and found no problems.
    """

  expect_output("--summaries io.protocol sum.client", client, 0, output)
}

test "a summary shows a returned parameter, a new object and a helper that never ends"
    with scenarios {
  client = `
    fn same(f: F) -> F { return f }
    fn serve(f: F) { while true { f.read() } }
    fn renew(f: F) -> F { f.close() return F.open() }
    fn main() { serve(renew(same(F.open()))) }
    `

  output = """
    rows.client:1:4: summary of `same`
      f: o -> o (returned)
      f: c -> c (returned)

    rows.client:2:4: summary of `serve`
      f: o -> (never ends)
      f: c -> (illegal)

    rows.client:3:4: summary of `renew`
      f: o -> c
      f: c -> (illegal)
      new F -> o

    Checked 4 functions, and found no problems.
    """

  expect_output("--summaries f.protocol rows.client", client, 0, output)
}
