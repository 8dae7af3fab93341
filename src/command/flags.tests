// Clients whose verdict depends on the values of their flags.
import server/scenarios
import ./machine { expect_output }

test "everyday code with flags is accepted" with scenarios {
  client = `
    fn closed_flag() {
      let f = File.open("a")
      let closed = false
      try { f.write("x") f.close() closed = true } finally { if not closed { f.close() } }
    }
    fn saved_answer() {
      let c = Cursor.query("q")
      let more = c.has_next()
      while more { c.next() more = c.has_next() }
    }
    fn same_option_twice(online) {
      let s = Socket.create()
      if online { s.connect() }
      if online { s.send("x") s.close() }
    }
    fn has_more(c: Cursor) { return c.has_next() }
    fn wrapped_test() {
      let c = Cursor.query("q")
      while has_more(c) { c.next() }
    }
    fn try_connect(s: Socket) { try { s.connect() return true } catch { return false } }
    fn success_result() {
      let s = Socket.create()
      if try_connect(s) { s.send("x") s.close() }
    }
    fn retry() {
      let s = Socket.create()
      let up = false
      while not up and ? { try { s.connect() up = true } catch { } }
      if up { s.send("x") s.close() }
    }
    fn say(s: Socket, last) { s.send("x") if last { s.close() } }
    fn option_argument() {
      let s = Socket.create()
      s.connect()
      say(s, false)
      say(s, true)
    }
    fn make(connect) -> Socket { let s = Socket.create() if connect { s.connect() } return s }
    fn factory() { let s = make(true) s.send("x") s.close() }
    fn first_time() {
      let s = Socket.create()
      let started = false
      while ? { if not started { s.connect() started = true } s.send("x") }
      if started { s.close() }
    }
    `

  output = "Checked 13 functions, and found no problems."

  expect_output("io.protocol everyday.client", client, 0, output)
}

test "a stale answer or a flag that's set too early is reported" with scenarios {
  client = `
    fn stale_answer() {
      let c = Cursor.query("q")
      let more = c.has_next()
      if more {
        c.next()
        if more { c.next() }
      }
    }
    fn set_too_early() {
      let f = File.open("a")
      let closed = false
      try {
        closed = true
        f.write("x")
        f.close()
      } finally {
        if not closed { f.close() }
      }
    }
    fn leaky(tidy) {
      let f = File.open("a")
      if tidy { f.close() }
    }
    fn main() { leaky(true) }
    `

  output = """
    wrong.client:6:17: illegal call: `c.next()` when the Cursor may be in state unknown
      wrong.client:2:18: `Cursor.query()` creates it in state unknown
      wrong.client:2:7: `c` now refers to it
      wrong.client:3:16: `c.has_next()` answers true, and takes it from unknown to ready
      wrong.client:4:6: this condition is true
      wrong.client:5:7: `c.next()` takes it from ready to unknown
      wrong.client:6:8: this condition is true
      wrong.client:6:17: `c.next()` needs state ready

    wrong.client:18:3: abandoned resource: the File may be left in state broken
      wrong.client:10:16: `File.open()` creates it in state opened
      wrong.client:10:7: `f` now refers to it
      wrong.client:14:7: `f.write()` throws, and takes it from opened to broken
      wrong.client:16:5: `finally` is reached
      wrong.client:17:12: this condition is true
      wrong.client:18:3: the error leaves `set_too_early`, and nothing refers to it any more

    wrong.client:23:1: abandoned resource: the File may be left in state opened
      wrong.client:21:16: `File.open()` creates it in state opened
      wrong.client:21:7: `f` now refers to it
      wrong.client:22:6: this condition is false
      wrong.client:23:1: `leaky` returns, and nothing refers to it any more

    Checked 4 functions, and found 3 problems.
    """

  expect_output("io.protocol wrong.client", client, 1, output)
}

test "values are copied, negated and combined" with scenarios {
  client = `
    protocol Lock {
      new create -> free
      final state free { lock -> held }
      state held { unlock -> free }
    }
    fn copies(online) {
      let s = Socket.create()
      let offline = not online
      let same = online
      if same { s.connect() }
      if not offline { s.send("x") }
      if online { s.close() }
    }
    fn stops_early(wanted) {
      let c = Cursor.query("q")
      let go = wanted and c.has_next()
      if go { c.next() }
      if not wanted { c.has_next() }
    }
    fn toggle() {
      let l = Lock.create()
      let held = false
      while ? {
        if held { l.unlock() } else { l.lock() }
        held = not held
      }
      if held { l.unlock() }
    }
    fn either() {
      let s = Socket.create()
      let n = 0
      let coin = ?
      if n and coin { s.connect() }
      if coin and n { s.close() }
    }
    fn ruled_out() {
      let a = Lock.create()
      let b = Lock.create()
      let second = false
      let x = a
      if second { x = b }
      x.lock()
      x.unlock()
    }
    fn each_way(second) {
      let a = Lock.create()
      let b = Lock.create()
      let x = a
      if second { x = b }
      x.lock()
      if second { x.unlock() } else { x.unlock() }
    }
    `

  output = "Checked 6 functions, and found no problems."

  expect_output("io.protocol values.client", client, 0, output)
}

test "values go through helpers, errors and finally blocks" with scenarios {
  client = `
    fn dial(s: Socket) {
      s.connect()
      return true
    }
    fn keeps_its_value() {
      let s = Socket.create()
      let up = false
      try { up = dial(s) } catch { }
      if up { s.close() }
    }
    fn attempt(s: Socket) {
      let up = false
      try {
        up = dial(s)
        return up
      } catch {
        return up
      } finally {
        up = not up
      }
    }
    fn fixed_before_finally() {
      let s = Socket.create()
      if attempt(s) { s.close() }
    }
    fn flip(v) {
      v = not v
      return v
    }
    fn own_copy(online) {
      let s = Socket.create()
      let offline = flip(online)
      if online { s.connect() }
      if not offline { s.close() }
    }
    fn drain(c: Cursor, more) {
      if not more { return true }
      c.next()
      return drain(c, c.has_next())
    }
    fn recursion() {
      let c = Cursor.query("q")
      if not drain(c, c.has_next()) { c.next() }
    }
    `

  output = "Checked 8 functions, and found no problems."

  expect_output("io.protocol helpers.client", client, 0, output)
}
