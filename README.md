# callorder

Checks that client programs use objects in the order that their library's author declared. It finds
use after close, skipped setup and forgotten cleanup, through aliases, flags, branches, loops, error
exits and helper functions.

    stet build
    tmp/main examples/io.protocol examples/good.client
    tmp/main examples/io.protocol examples/bad.client
    tmp/main --short examples/io.protocol examples/bad.client
    tmp/main --summaries examples/io.protocol examples/good.client

Any file may hold protocols, functions or both. The exit code is 0 if there are no problems, 1 if
there are some, and 2 if the input can't be read or understood. A closed pipe, as after `| head`,
stops the run early with 141. Each report has a path from the object's creation to the problem, with
the steps inside helpers indented:

    examples/bad.client:5:8: illegal call: `file.read()` when the File may be in state closed
      examples/bad.client:2:19: `File.open()` creates it in state opened
      examples/bad.client:2:7: `file` now refers to it
      examples/bad.client:3:7: `alias` now refers to it
      examples/bad.client:4:3: it's passed to `finish()` as `f`
        examples/bad.client:9:5: `f.close()` takes it from opened to closed
      examples/bad.client:4:3: `finish()` takes it from opened to closed
      examples/bad.client:5:8: `file.read()` needs state opened

| Report | Meaning |
|-|-|
| illegal call | The object may be in a state that doesn't list this method. |
| abandoned resource | The last reference to the object may go while it isn't in a final state. |
| uncertain cleanup | The object was finished, but only through a reference that could mean another object. |

A call through such a reference may or may not have finished the object, so later calls have to be
legal either way.

`--short` leaves the steps inside helpers out of each path, along with the "it's passed to" lines
that lead into them. The line that says what the call did stays:

    examples/bad.client:5:8: illegal call: `file.read()` when the File may be in state closed
      examples/bad.client:2:19: `File.open()` creates it in state opened
      examples/bad.client:2:7: `file` now refers to it
      examples/bad.client:3:7: `alias` now refers to it
      examples/bad.client:4:3: `finish()` takes it from opened to closed
      examples/bad.client:5:8: `file.read()` needs state opened

Three kinds of line stay even inside a helper, indented as usual: the object's creation, the illegal
call that ends the path, and a call that "doesn't count as finishing it". A path that ends inside a
helper also keeps the last "it's passed to" line of the object's own function, which shows the call
that led there. Nothing marks the gaps, and the rest of the output and the exit code are the same.
Options may stand anywhere among the files, and may be combined.

`--summaries` also prints what each helper does to each parameter, as in `f: opened -> closed`. A
row covers every value of the plain parameters. An ending that comes with only one result has that
in front, as in `c: unknown -> true ready | false done`.

## Protocols

    protocol Table {
      new open -> unknown | throws              // Table.open() makes one, or throws
      state unknown {
        has_next -> true ready | false unknown  // a test: its answer tells the state
        close -> closed
      }
      state ready {
        next, skip -> unknown | throws broken   // the state after an error may differ
        close -> closed
      }
      state broken { close -> closed }
      final state closed                        // it may be let go only in a final state
    }

A method is legal only in the states that list it. `|` separates the ways that it may end.

## Clients

    fn main(verbose) {                   // a parameter without a type is plain data
      let table: Table                   // assigned later, on every path
      if ? {                             // `?` may go either way
        table = Table.open("new")
      } else {
        table = first_of(Table.open("old"))
      }
      try {
        while table.has_next() {
          let row = table.next()
          if verbose and not row { throw "empty row" }
        }
      } catch {
        return
      } finally {
        table.close()
      }
    }

    fn first_of(table: Table) -> Table { return table }

- There are also `else if`, `or`, `break`, `continue` and bare blocks. Helpers may be recursive.
- Code that no run reaches isn't checked, and no note says so. That includes a call on the line
  after `return`, and what follows a helper that never ends. Its names and types still have to be
  right.
- A variable lasts to the end of its block. Assigning or passing an object makes an alias.
- A loop may replace an object, as in rotating a log. One that an earlier turn made is never taken
  for this turn's, however many calls may make it.
- Plain data is strings, numbers made of digits, `true`, `false` and whatever a method returns. Any
  condition may stand for it too, as in `let ok = ?` or `return online and rows.has_next()`.
- Objects live in variables, parameters and results. There are no fields, lists or null, and a
  method can't take or return an object. Model `accept` as a helper that calls a method on the
  listener and then returns a new socket.

## Flags

The checker follows whether each plain value is true or false, so this is accepted:

    let closed = false
    try { file.write("x") file.close() closed = true } finally { if not closed { file.close() } }

- `true` and `false` are what they say, and a protocol's test gives the answer of the arrow that it
  took. Anything else may be either, even `0`, but a variable and its copies agree each time.
- Values go into helpers and come back, with the states that go with them. A function's own objects
  are checked with every value of its plain parameters, and those that it's passed with the values
  that its callers pass.
- A reference that means one object when a flag is true, and another when it's false, is ambiguous
  at a call that both ways reach. In a helper, the two ways may come from different callers.
- Whether a variable may be unassigned, or a function may end without its object, is judged without
  flags.

**The limit is 64 combinations** of the values that are still to be read at one point. Up to there,
they're followed exactly. Past it, a value may be forgotten, unless it's the same on all the paths
that get there with the object in the same state, under the same names. That holds on the way into
a helper too, at any depth. Forgetting hides no problem, but it may add a false report. A report
that rests on a forgotten value ends with:

      note: it depends on too many flags to keep apart, so this path may be impossible

A value that the limit doesn't protect sometimes lasts anyway, and a program can pass by that. The
checker keeps such values for the first 262,144 steps of a check, which take about a third of a
second. After that, only the rule on 64 combinations is promised.

## What it may report wrongly

It errs on the side of reporting. A report's path may be impossible if:

- it depends on a flag that was forgotten, and the report says so;
- it needs another object's method to throw, or to give an answer, that it only can in some other
  state;
- more than 32 combinations of variables may refer to the object at one point, or more than 1,024
  combinations of a helper's parameters do. Those are merged, and the report says so.

A flag that goes with the object's names may also be forgotten, once the helpers that hand it down
have tied flags to more than 32 further sets of names. The names in the object's own function have
no such limit.

A row of `--summaries` may list too much, or say `(illegal)`, for the same reasons. It has no note.
A row may also forget a value that goes only with the names in a helper, or that another row passes
differently, and it may say `(uncertain cleanup)` because of the values that another row passes.

If aliases were merged and there are reports, the program is checked again with its flags ignored,
and passes if that finds nothing. So following flags never fails a program that passes without.

## What it costs

The work grows with a function's length times the objects in its scope, so 1,000 objects in one
function take about two seconds and 800 MB, and 3,000 take 6.5 GB. 50,000 small functions take about
a second.

A function with 200 flags usually takes well under a second. It takes about four if it's at both
limits, with 32 aliasings and 64 combinations, all along. 100 helpers that hand 20 options down take
two seconds and 400 MB, or about eight and 700 MB with a mistake that gives 102 reports. If a report
rests on a forgotten flag, the program may be checked again with its objects' flags kept further
apart. That usually doubles the time, but recursion that shuffles objects can make it tens of times.

Three kinds of small program cost much more, even when they're correct:

| Program | Size | Time | Memory |
|-|-|-|-|
| `finally` blocks inside each other, that each close an object after a call that may throw | 12 levels | 0.3 s | 110 MB |
| | 14 | 1.5 s | 460 MB |
| | 16 | 6 s | 2.1 GB |
| The same, with a `throw` at each level too | 16 | 11 s | 3.1 GB |
| | 17 | 23 s | 6.5 GB |
| A helper that calls itself in three ways, shuffling eight objects and changing its flags | 2 flags | 0.5 s | 90 MB |
| | 4 | 11 s | 1.8 GB |
| | 5 | 37 s | 4.7 GB |
| Recursion in a loop, that moves an object up and down a chain of states | 64 states | 0.2 s | 4 MB |
| | 128 | 4 s | 14 MB |
| | 256 | 95 s | 50 MB |

Nesting in the `try` block has no such cost. If memory runs out, the exit code is 102.

## What's proved, and what's tested

The checker turns the files into diagrams and a graph of steps. It then walks that graph, following
one object at a time, and prints the faults that it finds. The proofs start at the graph, and are
about checks that finish. Each stage is proved by itself, and no one claim goes from a client's real
runs to the output.

Every function is checked for the objects that it makes, whether or not anything calls it. A
parameter is checked in the states that its callers pass. If no object reaches it, the calls on it
aren't checked. A note says so, but the exit code doesn't change, however wrong those calls are.

### Proved

- **One call** (src/rules.stet). A method call on an object is refused exactly when its state
  doesn't list the method. A legal one follows all of the diagram's arrows, and a call on another
  object changes nothing.
- **The walk** (src/obligations.stet). Every function is entered, and every object that a reachable
  step makes is followed. Each step is applied to every state that reaches it, and all that comes
  out reaches the next step, on error exits too. Merging paths loses none of them.
- **Flags.** The walk never skips a step that a run's values allow, however many flags it forgets.
  A helper is told only values that its caller knows, and the caller goes on with each result that
  it gives. A test never goes against what's known of its flag. Merging two paths within a function
  keeps each value that they agree on.
- **Aliases and helpers.** Setting or releasing a variable leaves the other aliases alone. A helper
  is followed for each state that it's given an object in, and its caller goes on from every way
  that it ends, with recursion too.
- **Ambiguous references.** A call's reference is ambiguous if, on another path to that call, the
  function has the object only under other names. An ambiguous argument is never sure inside the
  helper. If a call through such a reference finishes the object, the object is also followed as if
  it hadn't. Inside a helper, this compares only paths on which the object came in the same state,
  as the same parameters, and the caller's own names for it don't count. So moving code into a
  helper can do away with an uncertain cleanup.
- **Faults.** The walk records each call that's illegal in a state that reaches it, and each step
  that may drop the last reference to an unfinished object of the function's own.
- **Reports** (src/findings.stet). Each recorded fault gets a report for its place, and every report
  comes from a recorded fault. A fault in a helper is reported for every object that's handed down
  to it, where objects from the same call count as one. If an object is both abandoned and
  uncertainly cleaned up at one place, the report of the first covers both.
- **Short paths** (src/paths.stet). A short path keeps the first and last steps. Between them, it
  leaves out just the "it's passed to" lines and the steps inside helpers, but never a call that
  "doesn't count as finishing it", nor the object's own function's call that leads to the fault. The
  rest stay unchanged and in order. Telling which step is which is only tested.
- **The command** (src/main.stet). Every report of one whole walk is written out, and the exit code
  is 1 if there are any and 0 if there are none. If reading, parsing or writing gives an error
  instead, it's 2. When the program is checked again with its flags ignored, the choice between the
  two walks is only tested.

### Only tested

- That the diagrams and the graph mean what the files say: parsing, names and types, where each
  variable ends, which steps set a flag that's still to be read, which loops a step is in, and which
  copies of a `finally` block hold the same call. Also that a call has the same runs whether or not
  its flags are first tried as true and as false, since the walk takes just one of those ways.
- That every file is read to its end, and every mistake in it is noticed.
- That there are no false reports, beyond the kinds listed above. The walk's proof says what it has
  to find, and would still hold if it found more.
- Which flags are forgotten: none within the limit, and past it, none that goes with the object's
  state and names, in helpers too.
- That the order of functions, and of the arms of an `if ?`, changes no problem.
- That replacing an object in a loop passes, and that really confusing two doesn't.
- That a path never needs a value to be both true and false without the note, and that a program
  which passes without its flags passes with them.
- A report's text, including its path, and the text of `--summaries` and the notes.
- That `--short` changes nothing but the paths.
- That the checker ends, and how long it takes (test/large.py). Its own indexes and arithmetic are
  checked at run time, and a slip there would end it with 101.

Besides examples, thousands of random programs are compared with an interpreter that tries their
runs one by one. They have two protocols, up to three files, helpers, flags, every kind of
condition and jump, and methods called on a call's result.

- No illegal call, abandoned resource or uncertain cleanup that the interpreter finds may be missed,
  and its report has to have the exact place and the object's origin.
- Where it can try every run, and a method can end in the same ways in all its states, each report
  that's made without merging has to have the path of a real run.
- Those with flags are also checked with a limit of one or two combinations, so that values are
  forgotten. Nothing may be missed, and a report without the note still needs a real run's path.
- 150 of them go through the whole command, to check its headlines and its exit code.
- 200 are run with and without `--short`, and may differ only by the lines that it leaves out.
- In twenty, a stray character, a lost bracket or a misspelled name is put at each place in turn,
  and has to be refused.
- With comments and any mix of line endings, they have to be read the same.

400 random clients, whose helpers choose objects by a flag, are each written in four orders, and
have to get the same problems.

Random helpers that mix up their parameters check that merging those bounds the number of summaries,
hides no report, and marks any report that it adds.

`let` without a value, and the rows of `--summaries`, are tested only by examples.
