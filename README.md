# callorder

`callorder` is a command that checks whether programs call an object's methods in the right order. A
library's author writes a *protocol*, which says for example that a file is opened, read any number
of times and then closed. The command reads such protocols along with *clients*, which are programs
in a small language of its own. It reports use after close, skipped setup and forgotten cleanup,
even where that depends on aliases, flags, branches, loops, errors or helper functions.

## Running it

Build the command, and then give it your protocols and clients. Any file may hold protocols,
functions or both. From the top of this project, this checks a correct client:

    stet build
    tmp/main examples/io.protocol examples/good.client

It prints:

    Checked 3 functions, and found no problems.

The other example has mistakes in it:

    tmp/main examples/io.protocol examples/bad.client

That prints these four reports. Each has a path from the object's creation to the problem, with the
steps inside helpers indented.

    examples/bad.client:5:8: illegal call: `file.read()` when the File may be in state closed
      examples/bad.client:2:19: `File.open()` creates it in state opened
      examples/bad.client:2:7: `file` now refers to it
      examples/bad.client:3:7: `alias` now refers to it
      examples/bad.client:4:3: it's passed to `finish()` as `f`
        examples/bad.client:9:5: `f.close()` takes it from opened to closed
      examples/bad.client:4:3: `finish()` takes it from opened to closed
      examples/bad.client:5:8: `file.read()` needs state opened

    examples/bad.client:15:10: illegal call: `socket.send()` when the Socket may be in state fresh
      examples/bad.client:13:23: `Socket.create()` creates it in state fresh
      examples/bad.client:13:7: `socket` now refers to it
      examples/bad.client:14:6: this condition is false
      examples/bad.client:15:10: `socket.send()` needs state connected

    examples/bad.client:16:10: illegal call: `socket.close()` when the Socket may be in state fresh
      examples/bad.client:13:23: `Socket.create()` creates it in state fresh
      examples/bad.client:13:7: `socket` now refers to it
      examples/bad.client:14:6: this condition is false
      examples/bad.client:15:10: `socket.send()` is illegal, and leaves it in state fresh
      examples/bad.client:16:10: `socket.close()` needs state connected

    examples/bad.client:21:8: abandoned resource: the File may be left in state broken
      examples/bad.client:20:19: `File.open()` creates it in state opened
      examples/bad.client:20:7: `file` now refers to it
      examples/bad.client:21:8: `file.write()` throws, and takes it from opened to broken
      examples/bad.client:21:8: the error leaves `forgotten_cleanup`, and nothing refers to it any more

    Checked 4 functions, and found 4 problems.

There are three kinds of report.

| Report | Meaning |
|-|-|
| illegal call | The object may be in a state that doesn't list this method. |
| abandoned resource | The last reference to the object may go while it isn't in a final state. |
| uncertain cleanup | The object was finished, but only through a reference that could mean another object. |

A call through such a reference may or may not have finished the object, so later calls have to be
legal either way.

The exit code is 0 if there are no problems, 1 if there are some, and 2 if the input can't be read
or understood. A closed pipe, as after `| head`, stops the run early with 141.

### Shorter paths

    tmp/main --short examples/io.protocol examples/bad.client

`--short` leaves the steps inside helpers out of each path, along with the "it's passed to" lines
that lead into them. The line that says what the call did stays. Here only the first of the four
reports changes, and becomes:

    examples/bad.client:5:8: illegal call: `file.read()` when the File may be in state closed
      examples/bad.client:2:19: `File.open()` creates it in state opened
      examples/bad.client:2:7: `file` now refers to it
      examples/bad.client:3:7: `alias` now refers to it
      examples/bad.client:4:3: `finish()` takes it from opened to closed
      examples/bad.client:5:8: `file.read()` needs state opened

Three kinds of line stay even inside a helper, indented as usual: the object's creation, the illegal
call that ends the path, and a call that "doesn't count as finishing it". A path that ends inside a
helper also keeps the last "it's passed to" line of the object's own function, which shows the call
that led there. Nothing marks the gaps, and the rest of the output and the exit code are the same.
Options may stand anywhere among the files, and may be combined.

### Summaries of helpers

    tmp/main --summaries examples/io.protocol examples/good.client

`--summaries` also prints what each helper does to each parameter, with a row for each state. Here one
of the rows is `file: opened -> opened | throws broken`. A row covers every value of the plain
parameters. An ending that comes with only one result has that in front, as in
`c: unknown -> true ready | false done`.

## Protocols

A protocol lists an object's states, and where each method leads from each of them.

    protocol Table {
      new open -> unknown | throws              // Table.open() makes one, or throws
      state unknown {
        has_next -> true ready | false unknown  // a test: its answer tells the state
        close -> closed
      }
      state ready {
        next, skip -> unknown | throws broken   // the state after an error may differ
        close -> closed
      }
      state broken { close -> closed }
      final state closed                        // it may be let go only in a final state
    }

A method is legal only in the states that list it. `|` separates the ways that it may end.

## Clients

A client is made of functions like these.

    fn main(verbose) {                   // a parameter without a type is plain data
      let table: Table                   // assigned later, on every path
      if ? {                             // `?` may go either way
        table = Table.open("new")
      } else {
        table = first_of(Table.open("old"))
      }
      try {
        while table.has_next() {
          let row = table.next()
          if verbose and not row { throw "empty row" }
        }
      } catch {
        return
      } finally {
        table.close()
      }
    }

    fn first_of(table: Table) -> Table { return table }

- There are also `else if`, `or`, `break`, `continue` and bare blocks. Helpers may be recursive.
- Code that no run reaches isn't checked, and no note says so. That includes a call on the line
  after `return`, and what follows a helper that never ends. Its names and types still have to be
  right.
- A variable lasts to the end of its block. Assigning or passing an object makes an alias.
- A loop may replace an object, as in rotating a log. Inside the loop, one that an earlier turn made
  is never taken for this turn's, however many calls may make it.
- Plain data is strings, numbers made of digits, `true`, `false` and whatever a method returns. Any
  condition may stand for it too, as in `let ok = ?` or `return online and rows.has_next()`.
- Objects live in variables, parameters and results. There are no fields, lists or null, and a
  method can't take or return an object. Model `accept` as a helper that calls a method on the
  listener and then returns a new socket.

## Flags

A *flag* is a variable that holds plain data. The checker follows whether each plain value is true
or false, so this is accepted:

    let closed = false
    try { file.write("x") file.close() closed = true } finally { if not closed { file.close() } }

- `true` and `false` are what they say, and a protocol's test gives the answer of the arrow that it
  took. Anything else may be either, even `0`, but a variable and its copies agree until one of
  them is assigned.
- Values go into helpers and come back, with the states that go with them. A function's own objects
  are checked with every value of its plain parameters, and those that it's passed with the values
  that its callers pass.
- A reference that means one object when a flag is true, and another when it's false, is ambiguous
  at a call that both ways reach. In a helper, the two ways may come from different callers, and
  then it's ambiguous for both.
- Whether a variable may be unassigned, or a function may end without its object, is judged without
  flags.

**The limit is 64 combinations** of the values that are still to be read at one point. Up to there,
they're followed exactly. Past it, a value may be forgotten, unless it's the same on all the paths
that get there with the object in the same state, under the same names. That holds on the way into
a helper too, at any depth. Forgetting hides no problem, but it may add a false report. A report
that rests on a forgotten value ends with:

      note: it depends on too many flags to keep apart, so this path may be impossible

A value that the limit doesn't protect sometimes lasts anyway, and a program can pass by that. The
checker keeps such values for the first 262,144 steps of a check, which take about a third of a
second. After that, only the rule on 64 combinations is promised.

## What it checks

Every function is checked for the objects that it makes, whether or not anything calls it. A
parameter is checked in the states that its callers pass. If no object reaches it, the calls on it
aren't checked. A note says so, but the exit code doesn't change, however wrong those calls are.

## What it may report wrongly

It errs on the side of reporting. A report's path may be impossible if:

- it depends on a flag that was forgotten, and the report says so;
- it needs another object's method to throw, or to give an answer, that it only can in some other
  state;
- more than 32 combinations of variables may refer to the object at one point, or more than 1,024
  combinations of a helper's parameters do. Those are merged, and the report says so.

Two correct ways of replacing an object in a loop are also reported, without a note:

- A loop that keeps two older logs, and closes the oldest on each turn, gets uncertain cleanups,
  because the older objects from one call count as one.
- Closing both the old and the new log after a `break` can get them too, when two arms of an `if`
  make the new one under different names. It passes if both arms use the same name.

A flag that goes with the object's names may also be forgotten, once the helpers that hand it down
have tied flags to more than 32 further sets of names. The names in the object's own function have
no such limit.

A row of `--summaries` may list too much, or say `(illegal)`, for the same reasons. It has no note.
A row may also forget a value that goes only with the names in a helper, or that another row passes
differently, and it may say `(uncertain cleanup)` because of the values that another row passes.

If aliases were merged and there are reports, the program is checked again with its flags ignored,
and passes if that finds nothing. So following flags never fails a program that passes without.

## What it costs

The work grows with a function's length times the objects in its scope, so 1,000 objects in one
function take about two seconds and 800 MB, and 3,000 take 6.5 GB. 50,000 small functions take about
a second.

A function with 200 flags usually takes well under a second. It takes about four if it's at both
limits, with 32 aliasings and 64 combinations, all along. 100 helpers that hand 20 options down take
two seconds and 400 MB, or about eight and 700 MB with a mistake that gives 102 reports. If a report
rests on a forgotten flag, the program may be checked again with its objects' flags kept further
apart. That usually doubles the time, but recursion that shuffles objects can make it tens of times.

Three kinds of small program cost much more, even when they're correct:

| Program | Size | Time | Memory |
|-|-|-|-|
| `finally` blocks inside each other, that each close an object after a call that may throw | 12 levels | 0.3 s | 110 MB |
| | 14 | 1.5 s | 460 MB |
| | 16 | 6 s | 2.1 GB |
| The same, with a `throw` at each level too | 16 | 11 s | 3.1 GB |
| | 17 | 23 s | 6.5 GB |
| A helper that calls itself in three ways, shuffling eight objects and changing its flags | 2 flags | 0.5 s | 90 MB |
| | 4 | 11 s | 1.8 GB |
| | 5 | 37 s | 4.7 GB |
| Recursion in a loop, that moves an object up and down a chain of states | 64 states | 0.2 s | 4 MB |
| | 128 | 4 s | 14 MB |
| | 256 | 95 s | 50 MB |

It's worse if there are more ways into each block. Twelve nested `finally` blocks, each entered by
both a `throw` and a `return`, run out of memory under a 4 GB limit. Nesting in the `try` block has
no such cost. If memory runs out, the exit code is 102.

## What's proved, and what's tested

The checker works in three stages. It reads the files and draws a flowchart of each function, it
follows each object through those flowcharts, and it prints the problems that it met. The proofs
cover the second stage and part of the third. They take the flowcharts as right, and say nothing of
a check that never ends. Each piece is proved by itself, so no single proof goes from what a client
really does to what is printed.

### Proved

`stet prove` checks these for every input.

- **Calls are judged by the protocol** (src/rules.stet). A call on an object in a given state is
  refused exactly when that state doesn't list the method. After a legal call, every outcome that
  the protocol allows is followed. A call on one object leaves the others as they were.
- **No object or path is skipped** (src/obligations.stet). Every function is checked, and every
  object that reachable code makes is followed, in each state that it can be in and on error exits
  too. When there are too many aliases or flags to keep paths apart, merging them loses none.
- **Flags hide nothing.** However many flags are forgotten, no step is skipped that a run's values
  allow. A helper is assumed to get a value only if its caller is known to pass it, and the caller
  is checked with each result that can come back. An `if` or a `while` never goes against what's
  known of its flag. Merging two paths within a function keeps each value that they agree on.
- **Aliases and helpers hide nothing.** Assigning to a variable, or leaving its block, doesn't
  affect the object's other names. A helper is checked for each state that it's given an object in,
  and its caller is checked on from every way that the helper can end, with recursion too.
- **An ambiguous close isn't trusted.** A reference counts as ambiguous if, on another path to the
  same call, the function has the object only under other names. It stays ambiguous when it's passed
  to a helper. If a call through it finishes the object, checking also goes on as if it hadn't.
  Inside a helper, paths are compared only if the object came in the same state and as the same
  parameters, and the caller's own names for it don't count. So moving code into a helper can do
  away with an uncertain cleanup.
- **Problems are noticed.** Along those paths, the checker notices each call that's illegal in a
  state that reaches it, and each place where a function may lose its last reference to an
  unfinished object of its own.
- **What's noticed is reported** (src/findings.stet), and nothing else is. A problem in a helper is
  reported for every object that's handed down to it, where objects from the same call count as one.
  If an object is both abandoned and uncertainly cleaned up at one place, the report that it's
  abandoned covers both.
- **`--short` leaves out just the lines that it should** (src/paths.stet). The first and last lines
  of a path stay. Between them, only the "it's passed to" lines and the steps inside helpers go, but
  never a call that "doesn't count as finishing it", nor the call in the object's own function that
  leads to the problem. The rest stay unchanged and in order. Telling which line is which is only
  tested.
- **The exit code agrees with the reports** (src/main.stet). Every report of one whole check is
  printed, and the exit code is 1 if there are any and 0 if there are none. If reading, parsing or
  writing gives an error instead, it's 2. When the program is checked a second time with its flags
  ignored, the choice between the two results is only tested.

### Only tested

`stet test --scripts` tries these on examples and on random programs.

- That the protocols and flowcharts mean what the files say. That covers parsing, names and types,
  where each variable ends, which flags are still to be read, which loops a statement is in, and
  that a call in a `finally` block is one call however the block is entered. It also covers a short
  cut: the checker may go straight to a helper's call, without first trying each flag that it passes
  as true and as false, and that mustn't lose a run.
- That every file is read to its end, and every mistake in it is noticed.
- That there are no false reports, beyond the kinds listed above. The proofs say what has to be
  found, and would still hold if more were.
- That no flag is forgotten within the limit, and that past it none is which goes with the object's
  state and names, in helpers too.
- That the order of functions, and of the arms of an `if ?`, changes no problem.
- That replacing an object in a loop passes, but for the two ways above, and that really confusing
  two doesn't.
- That a path never needs a value to be both true and false without the note, and that a program
  which passes without its flags passes with them.
- That the text is right, in a report and its path, in the rows of `--summaries` and in the notes.
- That `--short` changes nothing but the paths.
- That the checker ends, and how long it takes (test/large.py). Its own indexes and arithmetic are
  checked at run time, and a slip there would end it with 101.

The command's own tests are in src/command, with a file for each topic. Besides examples, thousands
of random programs are compared with an interpreter that tries their runs one by one. They have two
protocols, up to three files, helpers, flags, every kind of condition and jump, and methods called
on a call's result.

- No illegal call, abandoned resource or uncertain cleanup that the interpreter finds may be missed,
  and its report has to have the exact place and the object's origin.
- Where it can try every run, and a method can end in the same ways in all its states, each report
  that's made without merging has to have the path of a real run.
- Those with flags are also checked with a limit of one or two combinations, so that values are
  forgotten. Nothing may be missed, and a report without the note still needs a real run's path.
- 150 of them go through the whole command, to check its headlines and its exit code.
- 200 are run with and without `--short`, and may differ only by the lines that it leaves out.
- In twenty, a stray character, a lost bracket or a misspelled name is put at each place in turn,
  and has to be refused.
- With comments and any mix of line endings, they have to be read the same.

400 random clients, whose helpers choose objects by a flag, are each written in four orders, and
have to get the same problems.

Random helpers that mix up their parameters check that merging those bounds the number of summaries,
hides no report, and marks any report that it adds.

`let` without a value, and the rows of `--summaries`, are tested only by examples.
