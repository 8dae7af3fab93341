# Reviews

## 2027-01-07, at a9a1146

One bug: a correct program fails. No missed fault, panic or wrong `--short` output was found.

### What was tried
- About 15,000 random programs, from a generator and an interpreter written for this review, with
  recursion, `finally`, `let` without a value, and up to four objects and eight flags per helper.
  Each illegal call, abandoned object and summary ending that a sampled run met was in the output.
  `--short` left out just its lines, and `--summaries` changed no report.
- The command: empty, missing, repeated, piped and non-UTF-8 files, a byte order mark, a folder,
  options in any place, and a full or closed output.
- Size: 200 sockets with a flag each, 450 nested `try` blocks, 50,000 `else if` arms, 20,000 callers
  of one faulty helper, and 2,000 reports. Each took under three seconds.
- The edges of the limit on flags, and the gaps that README.md and NOTES.md name.

The examples below use this protocol:

    protocol F { new open -> o  state o { read -> o  close -> c }  final state c }

### Bug: a flag that goes with the object is forgotten on its way into a helper

    fn main(mine, a, b, c, d, e, g) {
      let f: F
      if mine { f = F.open("new") } else { f = F.open("old") }
      if a {} if b {} if c {} if d {} if e {} if g {}
      use(f, mine, a, b, c, d, e, g)
      if not mine { f.close() }
    }
    fn use(f: F, mine, a, b, c, d, e, g) {
      if a or b or c or d or e or g { f.read() }
      if mine { f.close() }
    }

**Right answer:** no problems, and exit code 0. Every run closes the object once. README.md and
NOTES.md say that even past 64 combinations, a value is never forgotten if it's the same on all the
paths that get there with the object in the same state, under the same names. `mine` is true on every
path of the first object, and false on every path of the second.

**What it did:** exit code 1, with ``6:19: illegal call: `f.close()` when the F may be in state c``
and the note on too many flags. It passes if `use` is written out in `main`, or if `g` is left out.

Two more correct programs fail in the same way, and have the same right answer:

- The flag goes with the object's names. Replace lines 2 and 3 above with these, and it reports an
  abandoned resource at the end of `main`:

      let f = F.open()
      let spare = F.open()
      spare.close()
      if mine { spare = f }

- The flag goes with the object's state, and a helper hands it on. This reports an illegal call at
  6:48, but passes if `main` calls `decide` directly:

      fn main(a, b, c, d, e, g) {
        let f = F.open()
        let closed = false
        if ? { f.close() closed = true }
        if a {} if b {} if c {} if d {} if e {} if g {}
        if needs_close(closed, a, b, c, d, e, g) { f.close() }
      }
      fn needs_close(closed, a, b, c, d, e, g) { return decide(closed, a, b, c, d, e, g) }
      fn decide(closed, a, b, c, d, e, g) {
        if a or b or c or d or e or g {}
        return not closed
      }

### For the owner to decide
1. **A helper that nothing calls passes, however wrong it is.** `fn api(f: F) { f.close() f.read() }`
   gets a note, "no problems" and exit code 0. A build that goes by the exit code won't notice.
   NOTES.md says so.
2. **Inside a helper, a close through a reference that could mean either of two objects can count.**
   SPEC.md says that it never does, and NOTES.md makes exceptions. This passes, but gets two uncertain
   cleanups if `pick` is written out in `main`:

       fn main(x) { let a = F.open() let b = F.open() pick(a, b, x) }
       fn pick(a: F, b: F, x) { if x { b.close() b = a } else { a.close() a = b } a.close() }

   So does a helper that chooses between two objects by a flag, if their states differ with that flag
   too. Every run did close both objects, so no leak was hidden.
3. **Another object's method is taken to throw in a state where it can't.** If `stop` throws only once
   a `T` has been stopped, `let f = F.open() T.make().stop() f.close()` is reported as abandoning `f`.
   README.md says so, but the report has no note that its path may be impossible.
4. **Small programs can use up the machine's memory, with no warning.**
   - README.md names nested `finally` blocks. With a possible throw at each level, 16 took 3.8 GB,
     where it says up to 2, and 18 were stopped at 8.5 GB.
   - It doesn't name recursion that shuffles both objects and flags. Call the helper below from a
     `main` that has six plain parameters, opens eight objects and closes them. That was stopped at
     8.5 GB, after 28 seconds. With four flags it took 8 seconds and 1.7 GB, and with none, no time.
     One random program of 180 lines, also recursive, took 47 seconds. These aren't counted as bugs,
     since a real client is unlikely to look like them.

         fn walk(a: F, b: F, c: F, d: F, e: F, f: F, g: F, h: F, p, q, r, s, t, u) {
           if p { a.read() } if q { b.read() } if r { c.read() }
           if s { d.read() } if t { e.read() } if u { f.read() }
           let out = a
           if ? { out = b }
           if ? { walk(b, c, d, e, f, g, h, out, p or ?, q or ?, r or ?, s or ?, t or ?, u or ?) }
           if ? { walk(c, d, e, f, g, h, a, out, p or ?, q or ?, r or ?, s or ?, t or ?, u or ?) }
           if ? { walk(d, e, f, g, h, a, b, out, p or ?, q or ?, r or ?, s or ?, t or ?, u or ?) }
         }

## 2027-01-07, at a7ee53e

Two bugs: one mistake in a client can cost minutes, and the order of an `if`'s arms can change the
exit code. No missed illegal call or abandoned object, and no panic, was found. The bug of the review
above is still open, since no code has changed.

### What was tried
This review looked where the one above didn't.

- 60,000 random programs, each against itself with its functions shuffled and the arms of its `if`s
  swapped. A third of them were made to close objects through aliases in helpers. Three gave
  different reports, all like bug 2. Each uncertain cleanup's path had its "doesn't count" line.
- Layers of helpers that hand 3 to 20 options down, with and without a mistake at the bottom.
- Protocols with up to 256 states, used in loops, helpers and recursion.
- One function with 50 objects, six flags and 1,000 conditions, which took three seconds and 750 MB.
- Replacing an object in a loop, code that no run reaches, a linked file, columns after non-ASCII
  text, misspelled options, and blocks and method arguments nested to the limit together.

The examples use the protocol `F` of the review above.

### Bug 1: one misplaced `close` turns a second's check into minutes

`python3 gen.py 50 8 close` writes a client of 53 lines. It has 50 helpers that hand eight options
down, without recursion or aliases, and the last helper may close the file.

    import sys
    n, k, last = int(sys.argv[1]), int(sys.argv[2]), sys.argv[3]
    ps = ", ".join(f"p{i}" for i in range(k))
    print("protocol F { new open -> o  state o { read -> o  close -> c }  final state c }")
    print(f"fn main({ps}) {{ let f = F.open() h0(f, {ps}) f.close() }}")
    for i in range(n):
        calls = [f"if p{(3*i+j) % k} {{ h{min(n, i+1+j)}(f, {ps}) }}" for j in range(3)]
        print(f"fn h{i}(f: F, {ps}) {{", *calls, "f.read() }")
    print(f"fn h{n}(f: F, {ps}) {{ if ? {{ f.{last}() }} }}")

**Right answer:** its 52 illegal calls, within seconds. The same client takes a second when it's
correct, and with six options the same 52 reports take less. The language has no records, so this is
how a client passes its settings around. README.md says that 200 flags in a function usually take
well under a second, and names no such cost.

**What it did:** it gave the 52 reports after about a minute, and took over eight with 100 helpers.
`--short` is no faster. The times with a * were taken while other checks ran, which can double them.

| Helpers | Options | Correct (`read`) | With the mistake (`close`) |
|-|-|-|-|
| 50 | 6 | | 0.1 s |
| 50 | 8 | 0.9 s | 56 s |
| 100 | 6 | | 0.6 s * |
| 100 | 8 | 3.4 s * | 502 s * |

A less regular client, with 30 helpers, 16 options and `try`/`finally`, went from 6 s * to 178 s *.

### Bug 2: swapping the arms of `if ?` changes the verdict on another function

    fn first() {
      let x = F.open() let y = F.open() y.close()
      let r: F
      if ? { r = y } else { r = x }
      close_one(r, F.open(), false)
      x.close()
    }
    fn second() { let x = F.open() let y = F.open() y.close() close_one(x, y, true) }
    fn close_one(p: F, q: F, k) { let r = q if k { r = p } r.close() }

**Right answer:** the same as with `if ? { r = x } else { r = y }` on line 4, since `?` may go either
way and the two programs have the same runs. By NOTES.md, that's an uncertain cleanup of `x` in
`second`, and exit code 1. Both callers pass an open object as `p`, one with `true` and one with
`false`, so the helper's `r` "is ambiguous for both".

**What it did:** as written, no problems and exit code 0. With the arms swapped, exit code 1 and
`8:81: uncertain cleanup`, in `second`, whose path doesn't touch `first`. Every run does close every
object, so no leak was hidden.

### For the owner to decide
1. **Replacing an object in a loop fails if the new one can come from two calls.** This gets two
   uncertain cleanups, with no note, though `log` and `next` are never the same object at the close:

       fn main() {
         let log = F.open()
         while ? {
           let next: F
           if ? { next = F.open("a") } else { next = F.open("b") }
           log.close()
           log = next
         }
         log.close()
       }

   It passes if the `if` is moved into a helper that returns the new object. It follows from the
   rule in NOTES.md that objects from the same call are the same one: last turn's object is taken
   for this turn's. But NOTES.md also says that a variable which gets a new object in each branch
   isn't ambiguous, and this is an ordinary way to rotate a log or to reconnect.
2. **Code that no run reaches is passed without a word.** A line break after `return` is enough. If
   `f` is closed, this gets "no problems" and no note, since the call is a statement of its own:

       fn again(f: F) {
         return
           f.read()
       }

   NOTES.md gives the rule on line breaks. What follows a call of a helper that never ends goes
   unchecked in the same way.
3. **Two more costs that README.md doesn't name,** both on correct programs.
   - Options that are handed down use much memory: `gen.py 100 20 read` took 20 seconds and 4.7 GB.
   - A protocol with many states is slow in recursion. With `up` and `down` moving along a chain of
     256 states, `fn work(w: W) { while ? { w.up() work(w) w.down() } }` took 115 s *. With 128
     states it took 4 seconds, and with 64, no time.
