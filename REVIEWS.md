# Reviews

## 2027-01-07, at a9a1146

One bug: a correct program fails. No missed fault, panic or wrong `--short` output was found.

### What was tried
- About 15,000 random programs, from a generator and an interpreter written for this review, with
  recursion, `finally`, `let` without a value, and up to four objects and eight flags per helper.
  Each illegal call, abandoned object and summary ending that a sampled run met was in the output.
  `--short` left out just its lines, and `--summaries` changed no report.
- The command: empty, missing, repeated, piped and non-UTF-8 files, a byte order mark, a folder,
  options in any place, and a full or closed output.
- Size: 200 sockets with a flag each, 450 nested `try` blocks, 50,000 `else if` arms, 20,000 callers
  of one faulty helper, and 2,000 reports. Each took under three seconds.
- The edges of the limit on flags, and the gaps that README.md and NOTES.md name.

The examples below use this protocol:

    protocol F { new open -> o  state o { read -> o  close -> c }  final state c }

### Bug: a flag that goes with the object is forgotten on its way into a helper

    fn main(mine, a, b, c, d, e, g) {
      let f: F
      if mine { f = F.open("new") } else { f = F.open("old") }
      if a {} if b {} if c {} if d {} if e {} if g {}
      use(f, mine, a, b, c, d, e, g)
      if not mine { f.close() }
    }
    fn use(f: F, mine, a, b, c, d, e, g) {
      if a or b or c or d or e or g { f.read() }
      if mine { f.close() }
    }

**Right answer:** no problems, and exit code 0. Every run closes the object once. README.md and
NOTES.md say that even past 64 combinations, a value is never forgotten if it's the same on all the
paths that get there with the object in the same state, under the same names. `mine` is true on every
path of the first object, and false on every path of the second.

**What it did:** exit code 1, with ``6:19: illegal call: `f.close()` when the F may be in state c``
and the note on too many flags. It passes if `use` is written out in `main`, or if `g` is left out.

Two more correct programs fail in the same way, and have the same right answer:

- The flag goes with the object's names. Replace lines 2 and 3 above with these, and it reports an
  abandoned resource at the end of `main`:

      let f = F.open()
      let spare = F.open()
      spare.close()
      if mine { spare = f }

- The flag goes with the object's state, and a helper hands it on. This reports an illegal call at
  6:48, but passes if `main` calls `decide` directly:

      fn main(a, b, c, d, e, g) {
        let f = F.open()
        let closed = false
        if ? { f.close() closed = true }
        if a {} if b {} if c {} if d {} if e {} if g {}
        if needs_close(closed, a, b, c, d, e, g) { f.close() }
      }
      fn needs_close(closed, a, b, c, d, e, g) { return decide(closed, a, b, c, d, e, g) }
      fn decide(closed, a, b, c, d, e, g) {
        if a or b or c or d or e or g {}
        return not closed
      }

### For the owner to decide
1. **A helper that nothing calls passes, however wrong it is.** `fn api(f: F) { f.close() f.read() }`
   gets a note, "no problems" and exit code 0. A build that goes by the exit code won't notice.
   NOTES.md says so.
2. **Inside a helper, a close through a reference that could mean either of two objects can count.**
   SPEC.md says that it never does, and NOTES.md makes exceptions. This passes, but gets two uncertain
   cleanups if `pick` is written out in `main`:

       fn main(x) { let a = F.open() let b = F.open() pick(a, b, x) }
       fn pick(a: F, b: F, x) { if x { b.close() b = a } else { a.close() a = b } a.close() }

   So does a helper that chooses between two objects by a flag, if their states differ with that flag
   too. Every run did close both objects, so no leak was hidden.
3. **Another object's method is taken to throw in a state where it can't.** If `stop` throws only once
   a `T` has been stopped, `let f = F.open() T.make().stop() f.close()` is reported as abandoning `f`.
   README.md says so, but the report has no note that its path may be impossible.
4. **Small programs can use up the machine's memory, with no warning.**
   - README.md names nested `finally` blocks. With a possible throw at each level, 16 took 3.8 GB,
     where it says up to 2, and 18 were stopped at 8.5 GB.
   - It doesn't name recursion that shuffles both objects and flags. Call the helper below from a
     `main` that has six plain parameters, opens eight objects and closes them. That was stopped at
     8.5 GB, after 28 seconds. With four flags it took 8 seconds and 1.7 GB, and with none, no time.
     One random program of 180 lines, also recursive, took 47 seconds. These aren't counted as bugs,
     since a real client is unlikely to look like them.

         fn walk(a: F, b: F, c: F, d: F, e: F, f: F, g: F, h: F, p, q, r, s, t, u) {
           if p { a.read() } if q { b.read() } if r { c.read() }
           if s { d.read() } if t { e.read() } if u { f.read() }
           let out = a
           if ? { out = b }
           if ? { walk(b, c, d, e, f, g, h, out, p or ?, q or ?, r or ?, s or ?, t or ?, u or ?) }
           if ? { walk(c, d, e, f, g, h, a, out, p or ?, q or ?, r or ?, s or ?, t or ?, u or ?) }
           if ? { walk(d, e, f, g, h, a, b, out, p or ?, q or ?, r or ?, s or ?, t or ?, u or ?) }
         }
