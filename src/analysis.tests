import random
import ./findings
import ./samples { file_makers, graph_of, maybe_swap, scaled_limits, swap_files, two_files }

// Returns each finding's line and kind, and the line where its object came from.
fn check(client: Str) -> Text {
  findings.collect(run(graph_of(client)))
    .map(finding => "{finding.at.line} {finding.kind.name} from {finding.origin.line}")
    .join(", ")
}

// Checks statements, which start on line 1.
fn check_main(body: Str) -> Text { check("fn main() \{ {body} }") }

test "correct use is accepted" {
  expect check_main("let f = File.open() f.read() f.read() f.close()") == ""
  expect check_main("File.try_open().close() Socket.create()") == ""
}

test "use after close, skipped setup and forgotten cleanup" {
  expect check_main("let f = File.open() f.close() \n f.read() \n f.close()")
    == "2 illegal_call from 1, 3 illegal_call from 1"
  expect check_main("let s = Socket.create() \n s.send()") == "2 illegal_call from 1"
  expect check_main("let f = File.open() f.read() \n") == "2 abandoned from 1"
  expect check_main("File.open().read() \n") == "1 abandoned from 1"
}

test "a call counts through any alias, and for no other object" {
  expect check_main("let f = File.open() let g = f g.close()") == ""
  expect check_main("let f = File.open() let g = f g.close() \n f.read()")
    == "2 illegal_call from 1"
  expect check_main("let f = File.open() \n let g = File.open() g.close() \n")
    == "3 abandoned from 1"
}

test "overwriting the last reference abandons an object" {
  expect check_main("let f = File.open() \n f = File.open() \n f.close()") == "2 abandoned from 1"
  expect check_main("let f = File.open() let g = f f = File.open() f.close() g.close()") == ""
  expect check_main("let f = File.open() f = f f.close()") == ""
}

test "an error abandons every unfinished object, but a failed constructor makes none" {
  expect check_main(
    "let f = File.open() \n let g = File.try_open() \n g.write() \n g.close() f.close()"
  ) == "2 abandoned from 1, 3 abandoned from 1, 3 abandoned from 2"
}

test "a call has to be legal on every branch" {
  expect check_main("let f = File.open() if ? \{ f.close() } \n f.close()")
    == "2 illegal_call from 1"
  expect check_main("let f = File.open() if ? \{ f.close() } else if ? \{ f.close() } \n")
    == "2 abandoned from 1"
  expect check_main("let f = File.open() if f.read() \{ f.close() } else \{ f.close() }") == ""
  expect check_main("let f: File if ? \{ f = File.open() } else \{ f = File.open() } f.close()")
    == ""
}

test "an object is abandoned where its last variable's block ends" {
  expect check_main("if ? \{ let f = File.open() \n } \n") == "2 abandoned from 1"
  expect check_main("let f: File \{ let g = File.open() f = g } f.close()") == ""
  expect check_main("if File.open().read() \{ \n } \n") == "1 abandoned from 1"
}

test "a protocol's test tells the state on each branch" {
  (condition, is_safe) = each(
    ("c.has_next()", true),
    ("not c.has_next()", false),
    ("? and c.has_next()", true),
    ("? or c.has_next()", false),
    ("not (? or not c.has_next())", true),
    ("false", true),
    ("true", false),
  )

  found = check_main("let c = Cursor.start() if {condition} \{ c.next() }")
  expect found == if is_safe { "" } else { "1 illegal_call from 1" }
}

test "a test's answer says nothing about a later condition" {
  expect check_main("let c = Cursor.start() let n = 1 c.has_next() if n \{ \n c.next() }")
    == "2 illegal_call from 1"
}

test "a condition that stands for data stops early, as in an if" {
  start = "let c = Cursor.start()"
  expect check_main("{start} let row = c.has_next() and c.next()") == ""
  expect check_main("{start} let row = not c.has_next() or c.next()") == ""
  expect check_main("{start} let row = c.has_next() or c.next()") == "1 illegal_call from 1"
}

test "a loop runs any number of times" {
  expect check_main("let f = File.open() while ? \{ f.read() } f.close()") == ""
  expect check_main("let f = File.open() while ? \{ \n f.close() } \n")
    == "2 illegal_call from 1, 3 abandoned from 1"
  expect check_main("let c = Cursor.start() while c.has_next() \{ c.next() } \n c.next()")
    == "2 illegal_call from 1"
  expect check_main("let f = File.open() while true \{ f.read() }") == ""
}

test "objects that one line makes in a loop are told apart" {
  expect check_main("let f = File.open() while ? \{ f.close() f = File.open() } f.close()") == ""
  expect check_main(
    "let f = File.open() while ? \{ let g = File.open() f.close() f = g } f.close()"
  ) == ""
  expect check_main("let f = File.open() while ? \{ \n f = File.open() } f.close()")
    == "2 abandoned from 1, 2 abandoned from 2"
}

// Returns one of the ways to give a variable a new file.
fn renewal(name: Str) -> Text {
  each(
    "{name} = File.open()",
    "if ? \{ {name} = File.open() } else \{ {name} = File.open() }",
    "if ? \{ {name} = make() } else if ? \{ {name} = File.open() } else \{ {name} = make() }",
    "try \{ {name} = File.try_open() } catch \{ {name} = same(File.open()) }",
    "{name} = File.open() if ? \{ {name}.close() {name} = File.open() }",
    "while true \{ if ? \{ {name} = make() break } if ? \{ {name} = make() break } }",
  )
}

test "an earlier turn's object isn't taken for this turn's, however many calls may make them" {
  renew = renewal("next")
  rotate = "let next: File {renew} log.close() log = next"
  rotation = each(
    "while ? \{ {rotate} }",
    "while ? \{ if ? \{ continue } {rotate} if ? \{ break } }",
    "while ? \{ while ? \{ {rotate} } }",
    "while ? \{ let next: File {renew} while ? \{ log.read() } log.close() log = next }",
    "while ? \{ let next: File try \{ if ? \{ continue } } finally \{ {renew} log.close() log = next } }",
    "try \{ if ? \{ throw } } catch \{} finally \{ while ? \{ {rotate} } }",
    "let next = log while ? \{ let old = log {renew} log = next same(old).close() }",
    "let next = log while ? \{ let p = ? if p \{ {renew} } log.close() if not p \{ {renew} } log = next }",
    "let next = log let p = false while ? \{ if p \{ log.close() log = next } p = true {renew} } if p \{ next.close() }",
    "let next: File while true \{ {renew} if ? \{ break } log.close() log = next } next.close()",
  )

  expect check_with("let log = File.open() {rotation} log.close()", file_makers) == ""
}

test "a reference that may mean either of a loop's objects is ambiguous for each, in it or after it" {
  renew = "a.close() b.close() \n {renewal("a")} \n b = File.open() \n"
  body = each(
    "{renew} {maybe_swap}",
    "{maybe_swap} {renew}",
    "{renew} if ? \{ break } {swap_files}",
    "if ? \{ {swap_files} break } {renew}",
    "File.open().close() if ? \{ {swap_files} break } {renew}",
    "{renew} while ? \{ {swap_files} }",
  )

  found = check_with("{two_files} while ? \{ {body} } a.close() b.close()", file_makers)
  expect found.contains("uncertain_cleanup from 2") and found.contains("uncertain_cleanup from 3")
}

test "a jump past the cleanup abandons the object at the jump" {
  jump = each("break", "continue", "return", "throw")
  expect check_main("while ? \{ let f = File.open() if ? \{ \n {jump} } \n f.close() }")
    == "2 abandoned from 1"
}

test "break and continue belong to the nearest loop" {
  expect check_main("let f = File.open() while true \{ while ? \{ break } f.close() break }") == ""
  expect check_main("let f = File.open() while true \{ \n f.close() if ? \{ continue } break }")
    == "2 illegal_call from 1"
}

test "a handler sees the state that the error left" {
  expect check_main("let f = File.open() try \{ f.write() } catch \{} f.close()") == ""
  expect check_main("let f = File.open() try \{ f.write() } catch \{ \n f.read() } f.close()")
    == "2 illegal_call from 1"
  expect check_main("try \{ let f = File.open() \n f.write() \n f.close() } catch \{}")
    == "2 abandoned from 1"
  expect check_main("let f = File.open() try \{ f.write() } catch \{ \n throw } \n f.close()")
    == "2 abandoned from 1"
}

test "finally runs on every way out" {
  leave = each("", "f.write()", "break", "continue", "return", "throw")
  handler = each("", "catch \{ throw }")
  guarded = "let f = File.open() try \{ if ? \{ {leave} } } {handler} finally"
  expect check_main("while ? \{ {guarded} \{ f.close() } }") == ""
}

test "after finally, each way out goes on as it began" {
  expect check_main("let f = File.open() try \{ if ? \{ f.close() return } } finally \{} f.close()")
    == ""
  expect check_main("let f = File.open() try \{ f.write() } finally \{ \n } \n f.close()")
    == "2 abandoned from 1"
}

test "an error in finally skips the rest of it, and is reported once" {
  expect check_main(
    "let f = File.open() try \{ if ? \{ return } } finally \{ \n f.write() \n f.close() }"
  ) == "2 abandoned from 1"
}

// Checks statements that have a new socket, `s`, and two flags that may be either, `p` and `q`.
fn check_socket(body: Str) -> Text { check("fn main(p, q) \{ let s = Socket.create() {body} }") }

test "a flag and its copies agree each time they're tested" {
  (start, same) = each(
    ("", "p"),
    ("p = 7", "p"),
    ("p = ?", "not not p"),
    ("let r = p", "r"),
    ("let r = not p", "not r"),
    ("let r = q p = q", "r"),
    ("let r = q and p or p", "r"),
    ("p = Cursor.start().has_next() let r = p", "r"),
  )

  expect check_socket("{start} if p \{ s.connect() } if {same} \{ s.send() s.close() }") == ""
  expect check_socket("{start} if p \{ s.connect() } if not {same} \{ s.send() }")
    == "1 illegal_call from 1, 1 abandoned from 1"
}

test "an assignment ends that, for just the one variable" {
  expect check_socket("let r = p if p \{ s.connect() } p = q if r \{ s.close() }") == ""
  expect check_socket("if p \{ s.connect() } p = {each("q", "?", "1")} if p \{ \n s.close() }")
    == "2 illegal_call from 1, 2 abandoned from 1"
}

test "a variable in a loop is a new one each time around" {
  expect check_socket("while ? \{ let r = ? if r \{ s.connect() } if r \{ s.close() } }")
    == "1 illegal_call from 1"
}

test "a flag that was set before the object was made is known" {
  expect check_main("let p = ? if p \{ let f = File.open() if p \{ f.close() } }") == ""
}

test "a saved answer doesn't change when its object does" {
  start = "let c = Cursor.start() let more = c.has_next()"
  expect check_main("{start} while more \{ c.next() more = c.has_next() }") == ""
  expect check_main("{start} while more \{ \n c.next() }") == "2 illegal_call from 1"
}

test "a variable keeps its value if the right side throws" {
  start = "let f = File.open() let failed = true"
  expect check_main(
    "{start} try \{ failed = f.write() and false } catch \{} if not failed \{ f.read() } f.close()"
  ) == ""
}

test "a path that the flags rule out makes nothing ambiguous" {
  cleanup = "if p \{ {swap_files} } a.close() b.close()"
  expect check_main("{two_files} let p = {each("true", "false")} {cleanup}") == ""
  expect check_main("{two_files} let p = ? {cleanup} if p \{}")
    == "1 uncertain_cleanup from 1, 1 uncertain_cleanup from 1"
}

// Checks statements on line 1, and functions that start on line 2.
fn check_with(body: Str, functions: Str) -> Text { check("fn main() \{ {body} }\n{functions}") }

test "a helper's effect depends on the state that it's given" {
  finish = `fn finish(f: File) { f.close() }`
  expect check_with("finish(File.open())", finish) == ""
  expect check_with("let f = File.open() finish(f) f.read()", finish) == "1 illegal_call from 1"
  expect check_with("let f = File.open() finish(f) finish(f)", finish) == "2 illegal_call from 1"
  expect check_with("let f = File.open() let g = File.open() finish(f) g.read() finish(g)", finish)
    == ""
}

test "a helper that's given one object twice sees the aliasing" {
  both = `fn both(a: File, n, b: File) { a.close() b.close() }`
  expect check_with("both(File.open(), 1, File.open())", both) == ""
  expect check_with("let f = File.open() both(f, 1, f)", both) == "2 illegal_call from 1"
}

test "a helper may return a new object, or the one that it was given" {
  expect check_with("let f = make() let g = make() same(f).close() g.close()", file_makers) == ""
  expect check_with("let f = make() same(f).close() f.read()", file_makers)
    == "1 illegal_call from 1"
  expect check_with("same(make())", file_makers) == "1 abandoned from 1"
}

test "the caller still holds what a helper lets go of" {
  expect check_with(
    "let f = File.open() swap(f) f.close()",
    `fn swap(f: File) { f = File.open() f.close() }`,
  ) == ""
}

test "a helper's errors reach its caller, and only if it has any" {
  body = "let f = File.open() work() f.close()"
  expect check_with(body, `fn work() {}`) == ""
  expect check_with(body, `fn work() { if ? { throw "no" } }`) == "1 abandoned from 1"
  expect check_with(body, `fn work() { try { throw } catch {} }`) == ""
}

test "an object that's being returned is lost if finally throws" {
  body = "try \{ make().close() } catch \{}"
  expect check_with(body, `fn make() -> File { try { return File.open() } finally {} }`) == ""
  expect check_with(body, `fn make() -> File { try { return File.open() } finally { throw } }`)
    == "2 abandoned from 2"
}

test "recursion is followed to any depth" {
  body = "let f = File.open() ping(f)"
  pong = `fn pong(f: File) { f.read() ping(f) }`
  expect check_with(body, `fn ping(f: File) { if ? { pong(f) } else { f.close() } }` + pong) == ""
  expect check_with(body, `fn ping(f: File) { if ? { pong(f) } f.close() }` + pong)
    == "2 illegal_call from 1"
}

test "values go into helpers and come back, at any depth" {
  functions = `
    fn same(v) { return v } fn flip(v) { v = not v return v } fn second(u, v) { return same(v) }
    fn agree(u, v) { return u and v or not u and not v }
    fn after(n, v) { if n { return not after(?, not v) } return v }
    fn guarded(v) { try { return v } finally { v = not v } }
    fn overruled(v) { try { return not v } finally { return v } }
    fn restored(v) { try { return v } finally { try { try { return not v } finally { throw } } catch {} } }
    `

  value = each(
    "same(p)",
    "not flip(p)",
    "second(q, p)",
    "agree(q, q) and p",
    "after(q, p)",
    "guarded(p)",
    "overruled(p)",
    "restored(p)",
  )
  start = "let p = ? let q = ? let s = Socket.create() if {value} \{ s.connect() }"
  expect check_with("{start} if p \{ s.send() s.close() }", functions) == ""
  expect check_with("{start} if not p \{ s.send() }", functions)
    == "1 illegal_call from 1, 1 abandoned from 1"
}

test "a helper that returns nothing may have returned either" {
  helper = each("fn ask() \{}", "fn ask() \{ try \{ return } finally \{} }")
  expect check_with("let f = File.open() if {each("", "not")} ask() \{ f.close() }", helper)
    == "1 abandoned from 1"
}

test "a fault in a helper is only that of the callers whose values lead to it" {
  helper = `fn use(f: File, twice) { f.close() if twice { f.close() } }`
  expect check("{helper} fn main() \{ \n use(File.open(), false) \n use(File.open(), true) }")
    == "1 illegal_call from 3"
}

test "a function's own objects are checked with every value, but a caller gets just its own" {
  make = `fn make(up) -> Socket { let s = Socket.create() if up { s.connect() } return s }`
  expect check_with("make(false) make(true).close()", make) == ""
  expect check_with("make(true)", make) == "1 abandoned from 1"
  expect check_with("work(true)", `fn work(tidy) { let f = File.open() if tidy { f.close() } }`)
    == "2 abandoned from 2"
}

test "a reference that depends on a helper's flag is ambiguous if both ways reach the call" {
  shut = `fn shut(x: File, y: File, p) { if p { let t = x x = y y = t } x.close() y.close() }`
  expect check_with("{two_files} shut(a, b, {each("true", "false")})", shut) == ""
  calls = each(
    "shut(a, b, ?)",
    "let p = ? shut(a, b, p) if p \{}",
    "if ? \{ shut(a, b, true) } else \{ shut(a, b, false) }",
  )
  expect check_with("{two_files} {calls}", shut)
    == "1 uncertain_cleanup from 1, 1 uncertain_cleanup from 1"
}

test "a reference that could mean either of two objects closes neither for certain" {
  either = each(`let h = a if ? { h = b }`, `let h = pick(a, b)`)
  close = each("h.close()", "finish(h)")
  functions = `
    fn pick(x: File, y: File) -> File { if ? { return x } return y }
    fn finish(f: File) { f.close() }
    `

  start = "let a = File.open() \n let b = File.open() {either} {close} \n"
  expect check_with(start, functions) == "3 abandoned from 1, 3 abandoned from 2"
  expect check_with("{start} a.close() \n b.close()", functions)
    .starts_with("3 illegal_call from 1, 4 illegal_call from 2")
}

test "that holds even if every path does close both" {
  functions = """
    fn finish(f: File) \{ f.close() }
    fn finish_both(x: File, y: File) \{ x.close() y.close() }
    fn shuffle(a: File, b: File) \{ {maybe_swap} a.close() b.close() }
    """

  cleanup = each(
    "{maybe_swap} a.close() b.close()",
    "{maybe_swap} finish(a) finish(b)",
    "{maybe_swap} finish_both(a, b)",
    "while ? \{ {swap_files} } a.close() b.close()",
    "shuffle(a, b)",
  )

  expect check_with("{two_files} {cleanup}", functions)
    == "1 uncertain_cleanup from 1, 1 uncertain_cleanup from 1"
}

const lock_protocol = `protocol Lock { new take -> held state held { unlock -> free } final state free { lock -> held } }`

test "a call that needs a finished object isn't accepted on the word of an ambiguous one" {
  functions = `
    fn unlock(l: Lock) { l.unlock() } fn lock(l: Lock) { l.lock() }
    fn again(x: Lock, y: Lock, a: Lock, b: Lock) { x.unlock() y.unlock() lock(a) lock(b) }
    `

  (calls, line) = each(
    ("x.unlock() y.unlock() a.lock() b.lock()", 1),
    ("unlock(x) unlock(y) a.lock() b.lock()", 1),
    ("x.unlock() y.unlock() lock(a) lock(b)", 2),
    ("again(x, y, a, b)", 2),
  )

  locks = `let a = Lock.take() let b = Lock.take() let x = a let y = b if ? { x = b y = a }`
  expect check_with("{locks} {calls} a.unlock() b.unlock()", functions + lock_protocol)
    == "{line} illegal_call from 1, {line} illegal_call from 1"
}

test "a second ambiguous close doesn't count either, even if only a doubt leads to it" {
  declared = `
    protocol P {
      new make -> on
      state on { stop -> off is_on -> true on }
      final state off { stop -> off is_on -> false off }
    }
    fn stop(p: P) { p.stop() }
    `

  stops = each("x.stop() y.stop()", "stop(x) stop(y)")
  pair = `let a = P.make() let b = P.make() let x = a let y = b if ? { x = b y = a }`
  expect check_with("{pair} {stops} if a.is_on() \{ {stops} } if b.is_on() \{ {stops} }", declared)
    == "1 uncertain_cleanup from 1, 1 uncertain_cleanup from 1"
}

test "paths that enter a finally block in different ways are still compared" {
  leave = each("return", "throw", "break", "continue")
  cleanup = each("a.close() b.close()", "finish(a) finish(b)")
  guarded = "try \{ if ? \{ {swap_files} {leave} } } finally \{ {cleanup} }"
  both_at = [1, 1, 2, 2].map(line => "{line} uncertain_cleanup from 1").join(", ")
  expect check_with("while ? \{ {two_files} {guarded} \n }", `fn finish(f: File) { f.close() }`)
    == both_at
}

test "a call in a finally block makes the same object, however the block was entered" {
  body = `
    let a: File let b: File
    try {
      try { if ? { throw } } finally { a = File.open() b = File.open() }
    } catch { let t = a a = b b = t }
    a.close() b.close()
    `

  expect check_main(body) == "5 uncertain_cleanup from 3, 5 uncertain_cleanup from 3"
}

test "a finally block may close a variable that has a different new object on each way in" {
  renew = `if ? { f.close() f = File.open() return }`
  expect check_main("let f = File.open() try \{ {renew} } finally \{ f.close() }") == ""
}

test "an ambiguous argument stays ambiguous, even if the helper is given the object finished" {
  functions = `
    fn use(x: Socket, y: Socket, z: Socket) { x.connect() y.close() z.close() }
    fn pass_on(x: Socket, y: Socket, z: Socket) { let w = y use(x, same(w), z) }
    fn same(x: Socket) -> Socket { return x }
    `

  calls = each("s.connect() a.close() b.close()", "use(s, a, b)", "pass_on(s, a, b)")
  sockets = "let s = Socket.create() let a = s let b = Socket.create() b.connect()"
  expect check_with("{sockets} {maybe_swap} {calls}", functions)
    == "1 uncertain_cleanup from 1, 1 uncertain_cleanup from 1"
}

test "a helper's result is ambiguous only while another path still holds the object" {
  either = `let a = File.open() let h = a if ? { a.close() h = File.open() }`
  copied = each("h", "same(h)")
  expect check_with("{either} let x = {copied} a = x x.close()", file_makers) == ""
  expect check_with("{either} let x = {copied} x.close()", file_makers)
    == "1 uncertain_cleanup from 1"
}

test "a helper is judged for each state by itself" {
  protocol_text = `protocol P { new make -> a state a { test -> true a end -> z } final state z { test -> false z } }`
  helper = `fn finish(p: P) { let h = p if not p.test() { h = P.make() } h.end() }`
  expect check_with("let p = P.make() if ? \{ p.end() } finish(p)", helper + protocol_text) == ""
}

test "an ambiguous reference is fine for other calls, and a sure one can still close" {
  either = "{two_files} let h = a if ? \{ h = b }"
  expect check_main("{either} h.read() a.close() b.close()") == ""
  expect check_with(
    "{either} finish(a, b, h)",
    `fn finish(x: File, y: File, z: File) { z.read() x.close() y.close() }`,
  ) == ""

  sockets = "let a = Socket.create() let b = Socket.create() a.connect() b.connect()"
  expect check_main("{sockets} let h = a if ? \{ h = b } h.close() a.close() b.close()") == ""
}

test "replacing an object that was closed and let go isn't ambiguous" {
  expect check_with(
    "let f = File.open() f = renew(f) finish(f)",
    `
      fn renew(f: File) -> File { if ? { f.close() f = File.open() } return f }
      fn finish(f: File) { if ? { f.close() f = File.open() } f.close() }
      `,
  ) == ""
}

test "sixty optional aliases don't take 2^60 paths, and misuse is still found" {
  var body = two_files + ""
  for n in 0..60 { body.add(" let h{n} = a if ? \{ h{n} = b }") }
  for n in 0..60 { body.add(" h{n}.read()") }
  expect check_main("{body} a.close() b.close()") == ""
  expect check_main("{body} a.close() \n h7.read() b.close()") == "2 illegal_call from 1"
  expect check_main("{body} h7.close() \n") == "2 abandoned from 1, 2 abandoned from 1"
}

// Each helper may make one more of its parameters an alias of `d`, and then calls the next.
fn chain_of_helpers(count: Int, last_body: Str) -> Text {
  names = List.filled_by(count, n => "p{n}") + ["d"]
  parameters = names.map(name => "{name}: File").join(", ")
  var text = "fn main() \{ {two_files} f0({"a, ".repeat(count)} b) a.close() b.close() }"
  for n in 0..count {
    text.add("fn f{n}({parameters}) \{ if ? \{ p{n} = d } f{n + 1}({names.join(", ")}) }")
  }

  "{text}\nfn f{count}({parameters}) \{ {last_body} }"
}

test "optional aliases that are spread over ten helpers don't take 2^10 summaries" {
  analyzed = run(graph_of(chain_of_helpers(10, "p3.read()")), scaled_limits(aliasings: 4))
  expect analyzed.faults.is_empty() and analyzed.summaries.size < 1024
}

// Makes three helpers that mix their parameters up by assignments, arguments, results and
// recursion.
fn tangled_helpers(seed: Int, parameter_count: Int) -> Graph {
  var rng = random.new(seed)
  names = List.filled_by(parameter_count, n => "p{n}")
  var text = "fn main() \{ {two_files} f0({"a, ".repeat(names.size - 1)} b) a.close() b.close() }"
  for function in 0..3 {
    text.add("\nfn f{function}({names.map(name => "{name}: File").join(", ")}) -> File \{")
    for _ in 0..3 {
      var arguments = copy names
      rng.shuffle(edit arguments)
      value = if rng.chance(0.5) { "f{rng.below(3)}({arguments.join(", ")})" } else { arguments[0] }
      text.add("\nif ? \{ {names[rng.below(names.size)]} = {value} }")
    }

    text.add("\n{names[rng.below(names.size)]}.{if rng.chance(0.2) { "close" } else { "read" }}()")
    text.add("\nreturn {names[rng.below(names.size)]} }")
  }

  graph_of(text)
}

test "however its parameters are aliased, a helper is followed only a few times for each state" {
  set_time_limit(120s)
  graph = tangled_helpers(each(0..30), parameter_count: 5)
  var counts = Map<(FunctionId, StateId?), Int>()
  for entry, _ in run(graph, scaled_limits(aliasings: 2)).summary_ids {
    counts.increment((entry.function, entry.given?.state))
  }

  // Beyond the limit, there may be a few for each parameter, but not one for each combination.
  expect counts.values().all(count => count <= 2 * 2 + 4 * 5)
}

test "merging a helper's parameters hides no report, and any that it adds says so" {
  set_time_limit(120s)
  graph = tangled_helpers(each(0..60), parameter_count: 4)
  exact = findings.collect(run(graph, scaled_limits(aliasings: 1000)))
  analyzed = run(graph, scaled_limits(aliasings: 2))
  merged = findings.collect(analyzed)
  for real in exact {
    expect merged.any(it => {
      is_outdone = real.kind == :uncertain_cleanup and it.kind == :abandoned
      (it.at, it.origin) == (real.at, real.origin) and (it.kind == real.kind or is_outdone)
    })
  }

  for found in merged {
    expect found.caveats(analyzed).has_merged_aliases
      or exact.any(it => (it.at, it.origin, it.kind) == (found.at, found.origin, found.kind))
  }
}

test "a helper may be given any number of objects, and none is merged with another" {
  names = List.filled_by(50, n => "f{n}")
  opens = names.map(name => "let {name} = File.open()").join(" ")
  parameters = names.map(name => "{name}: File").join(", ")
  closes = names.map(name => "{name}.close()").join(" ")
  expect check_with("{opens} finish({names.join(", ")})", "fn finish({parameters}) \{ {closes} }")
    == ""
}

test "a helper that's given a few optional aliases can still close through its sure parameters" {
  var body = two_files + ""
  for n in 0..5 { body.add(" let h{n} = a if ? \{ h{n} = b }") }
  expect check_with(
    "{body} finish(h0, h1, h2, h3, h4, a, b)",
    `fn finish(p: File, q: File, r: File, s: File, t: File, a: File, b: File) { a.close() b.close() }`,
  ) == ""
}

test "a doubt that only a merged path raises has that caveat" {
  close = each("s.close()", "finish(s)")
  client = """
    fn main() \{ use(Socket.create()) }
    fn finish(s: Socket) \{ s.close() }
    fn use(s: Socket) \{
      s.connect()
      if ? \{ s.close() if ? \{ s = Socket.create() s.connect() } }
      {close}
    }
    """

  expect check(client) == ""
  analyzed = run(graph_of(client), scaled_limits(aliasings: 1))
  expect findings.collect(analyzed) is [only]
    and only.kind == :uncertain_cleanup
    and only.caveats(analyzed).has_merged_aliases
}

test "so does a call in a helper that's illegal only because of such a doubt" {
  client = `
    protocol P { new make -> on state on { stop -> off } final state off { stop, reset -> off } }
    fn main() { use(P.make()) }
    fn finish(p: P) { p.stop() p.reset() }
    fn use(p: P) {
      if ? { p.stop() if ? { p = P.make() } }
      finish(p)
    }
    `

  expect check(client) == ""
  analyzed = run(graph_of(client), scaled_limits(aliasings: 1))
  expect findings.collect(analyzed).filter(each => each.kind == :illegal_call) is [only]
    and only.caveats(analyzed).has_merged_aliases
}

test "a doubt that only a forgotten flag raises is marked, even for another caller" {
  client = `
    fn shut(x: File, y: File, p) { if p { let t = x x = y y = t } x.close() y.close() }
    fn swapped(x: File, y: File) { shut(x, y, true) }
    fn sure() { shut(File.open(), File.open(), false) }
    fn never(p) { let q = p if p and not q { swapped(File.open(), File.open()) } }
    `

  expect check(client) == ""
  analyzed = run(graph_of(client), scaled_limits(combinations: 1))
  found = findings.collect(analyzed)
  expect found.any(each => each.at.line == 3)
    and found.all(each => each.caveats(analyzed).has_forgotten_flag)
}

test "flags that are spread over twelve helpers don't take 2^12 summaries" {
  names = List.filled_by(12, n => "p{n}")
  parameters = "{names.join(", ")}, last"
  var client = "fn main() \{ let f = File.open() f0(f, {"false, ".repeat(12)} false) f.close() }"
  for n in 0..12 {
    client.add(
      "fn f{n}(f: File, {parameters}) \{ if ? \{ p{n} = true } f{n + 1}(f, {parameters}) }"
    )
  }

  client.add("fn f12(f: File, {parameters}) \{ if {names.join(" and ")} and last \{ f.close() } }")
  analyzed = run(graph_of(client), scaled_limits(combinations: 4))
  expect analyzed.faults.is_empty() and analyzed.summaries.size < 400
}

type OptionUse = before_call | after_call | changed_by_call

// The visits are nearly all of the checker's memory.
test "however many options are handed down, and however they're used, a helper costs little" {
  set_time_limit(120s)
  (helper_count, names) = (12, List.filled_by(each(5, 8, 11, 14, 17, 20), n => "p{n}"))
  options = names.join(", ")
  shape = each(OptionUse.all)
  var client = "fn main({options}) \{ let f = File.open() h0(f, {options}) f.close() }"
  for n in 0..helper_count {
    client.add("fn h{n}(f: File, {options}) \{")
    for k in 0..3 {
      call = "h{min(n + 1 + k, helper_count)}(f, {options})"
      option = names[(3 * n + k) % names.size]
      client.add(match shape {
        :before_call => " if {option} \{ {call} }"
        :after_call => " try \{ {call} } finally \{ if {option} \{} }"
        :changed_by_call => " if {call} \{ {option} = not {option} }"
      })
    }

    client.add(" return ? }")
  }

  client.add("fn h{helper_count}(f: File, {options}) \{ if {names.join(" or ")} \{ f.read() } }")
  analyzed = run(graph_of(client), scaled_limits(combinations: 8))
  expect analyzed.faults.is_empty() and analyzed.work.visits.size < 4000 * helper_count
}

test "among too many flags, one that goes with the object's state is still followed" {
  names = List.filled_by(20, n => "o{n}")
  tests = names.map(name => "if {name} \{ Cursor.start() }").join(" ")
  connect = each(
    "if online \{ s.connect() }",
    "dial(s, online, o3)",
    "let same = online if same \{ s.connect() }",
    "online = try_dial(s)",
  )
  client = """
    fn main(online, {names.join(", ")}) \{
      let s = Socket.create() {tests} {connect} {tests} if online \{ s.close() }
    }
    fn dial(s: Socket, wanted, other) \{ if other \{} if wanted \{ s.connect() } }
    fn try_dial(s: Socket) \{ if ? \{ s.connect() return true } return false }
    """

  expect check(client) == ""
}

// Flags that matter to no object, and only make more combinations than `limit`.
data Clutter {
  limit: Int,
  options: Text,    // p0, p1
  test_each: Text,  // if p0 {} if p1 {}
  test_any: Text,   // if p0 or p1 {}
}

fn each_clutter() -> Clutter {
  (count, limit) = each((2, 2), (3, 8), (5, 4))
  names = List.filled_by(count, n => "p{n}")
  Clutter {
    limit,
    options: names.join(", "),
    test_each: names.map(name => "if {name} \{}").join(" "),
    test_any: "if {names.join(" or ")} \{}",
  }
}

// Returns a helper that hands `mine` and the clutter down through `depth` more helpers, negating it
// twice in each. The last of them does `body`.
fn relay(
  name: Str,
  body: Str,
  clutter: Clutter,
  depth: Int,
  takes_file: Bool = false,
  returns_file: Bool = false,
) -> Text {
  (parameter, argument) = if takes_file { ("f: File, ", "f, ") } else { ("", "") }
  result = if returns_file { "-> File" } else { "" }
  signature = "({parameter}mine, {clutter.options}) {result}"
  var text = "\nfn {name}{signature} \{ {clutter.test_any}"
  for level in 1..=depth {
    text.add(" let other = not mine return {name}{level}({argument}not other, {clutter.options}) }")
    text.add("\nfn {name}{level}{signature} \{ {clutter.test_any}")
  }

  "{text} {body} }"
}

// Expects a client to pass, though what its helpers do depends on a flag, `mine`, that has to reach
// them among the clutter.
fn expect_mine_is_followed(client: Str, clutter: Clutter) {
  depth = each(0, 1, 4)
  flags = "mine, {clutter.options}"
  makes_two = "if mine \{} mine = true make({flags}) mine = false make({flags}).close()"
  helpers = [
    relay("use", "if mine \{ f.close() }", clutter, depth, takes_file: true),
    relay("ask", "return mine", clutter, depth),
    relay("refuse", "if mine \{ throw }", clutter, depth),
    relay(
      "make",
      "let f = File.open() use(f, {flags}) return f",
      clutter,
      depth,
      returns_file: true,
    ),
    relay("both", makes_two, clutter, depth),
  ]

  graph = graph_of("{client}{helpers.join("")}")
  expect run(graph, scaled_limits(combinations: clutter.limit)).faults.is_empty()
}

test "a flag that goes with the call that made its object is followed into helpers, at any depth" {
  set_time_limit(120s)
  clutter = each_clutter()
  (tests, use) = (clutter.test_each, "use(f, mine, {clutter.options})")
  body = each(
    "let mine = ? let f: File if mine \{ f = File.open() } else \{ f = File.open() } {tests} {use} if not mine \{ f.close() }",
    "let mine = true let f = File.open() {tests} {use} mine = false f = File.open() {use} f.close()",
  )

  expect_mine_is_followed("fn main({clutter.options}) \{ {body} }", clutter)
}

test "so is one that goes with its names, its state or its helper, whether or not `f` is passed in" {
  set_time_limit(120s)
  clutter = each_clutter()
  (options, tests) = (clutter.options, clutter.test_each)
  flags = "mine, {options}"
  maybe_alias = "let mine = false let g = f if ? \{ mine = true g = File.open() g.close() }"
  maybe_close = "let mine = true if ? \{ f.close() mine = false }"
  body = each(
    "{maybe_alias} {tests} use(f, {flags}) if not mine \{ f.close() }",
    "{maybe_close} {tests} use(f, {flags})",
    "{maybe_close} {tests} if ask({flags}) \{ f.close() }",
    "{maybe_close} {tests} try \{ refuse({flags}) } catch \{ f.close() }",
    "{maybe_close} {tests} both({flags}) if ask({flags}) \{ f.close() }",
    "f.close() let mine = true {tests} make({flags}) mine = false make({flags}).close()",
  )

  client = each(
    "fn main({options}) \{ let f = File.open() {body} }",
    "fn main({options}) \{ work(File.open(), {options}) } fn work(f: File, {options}) \{ {body} }",
  )

  expect_mine_is_followed(client, clutter)
}
