# callorder

Checks that client programs use objects in the order that their library's author declared. It finds
use after close, skipped setup and forgotten cleanup, through aliases, branches, loops, error exits
and helper functions.

    stet build
    tmp/main examples/io.protocol examples/good.client
    tmp/main examples/io.protocol examples/bad.client
    tmp/main --summaries examples/io.protocol examples/good.client

Any file may hold protocols, functions or both. The exit code is 0 if there are no problems, 1 if
there are some, and 2 if the input can't be read or understood. Each report has a path from the
object's creation to the problem, with the steps inside helpers indented:

    examples/bad.client:5:8: illegal call: `file.read()` when the File may be in state closed
      examples/bad.client:2:19: `File.open()` creates it in state opened
      examples/bad.client:2:7: `file` now refers to it
      examples/bad.client:3:7: `alias` now refers to it
      examples/bad.client:4:3: it's passed to `finish()` as `f`
        examples/bad.client:9:5: `f.close()` takes it from opened to closed
      examples/bad.client:4:3: `finish()` takes it from opened to closed
      examples/bad.client:5:8: `file.read()` needs state opened

| Report | Meaning |
|-|-|
| illegal call | The object may be in a state that doesn't list this method. |
| abandoned resource | The last reference to the object may go while it isn't in a final state. |
| uncertain cleanup | The object was finished, but only through a reference that could mean another object. |

`--summaries` also prints what each helper does to each parameter, as in `f: opened -> closed`.

## Protocols

    protocol Table {
      new open -> unknown | throws              // Table.open() makes one, or throws
      state unknown {
        has_next -> true ready | false unknown  // a test: its answer tells the state
        close -> closed
      }
      state ready {
        next, skip -> unknown | throws broken   // the state after an error may differ
        close -> closed
      }
      state broken { close -> closed }
      final state closed                        // it may be let go only in a final state
    }

A method is legal only in the states that list it. `|` separates the ways that it may end.

## Clients

    fn main(verbose) {                   // a parameter without a type is plain data
      let table: Table                   // assigned later, on every path
      if ? {                             // `?` may go either way
        table = Table.open("new")
      } else {
        table = first_of(Table.open("old"))
      }
      try {
        while table.has_next() {
          let row = table.next()
          if verbose and not row { throw "empty row" }
        }
      } catch {
        return
      } finally {
        table.close()
      }
    }

    fn first_of(table: Table) -> Table { return table }

- There are also `else if`, `or`, `break`, `continue` and bare blocks. Helpers may be recursive.
- A variable lasts to the end of its block. Assigning or passing an object makes an alias.
- Plain data is strings, whole numbers, `true`, `false` and whatever a method returns. Its value
  isn't tracked, so a condition goes both ways unless it's `true`, `false` or a protocol's test.
- Objects live in variables, parameters and results. There are no fields, lists or null, and a
  method can't take or return an object. Model `accept` as a helper that calls a method on the
  listener and then returns a new socket.

## What it may report wrongly

It errs on the side of reporting. A report's path may be impossible if:

- it depends on plain data, as when two `if`s test the same flag;
- it needs another object's method to throw, or to give an answer, that it only can in some other
  state;
- more than 32 combinations of variables may refer to the object at one point. Those are merged, and
  the report says so.

The work grows with a function's length times the objects in its scope, so 1,000 objects in one
function take about a second and 600 MB. So do 50,000 small functions. It also doubles, at least,
for each `finally` that's nested inside another `finally` block.

## What's proved, and what's tested

These are proved of a single step, for one object in one of its possible states:

- A method call on the object is refused exactly when that state doesn't list the method. A legal
  one follows all of the diagram's arrows, and a call on another object changes nothing.
- If a method call through an ambiguous reference finishes the object, the call is marked as not
  counting. A reference is taken as sure only if it means the object on each of the other paths
  that it's compared with, apart from those that no longer hold the object.
- Setting or releasing a variable leaves the other aliases alone, and merging two paths stays sure
  of an alias only if both agree on it.
- The test for abandonment passes an unfinished object only if some variable surely holds it.

The rest is only tested: parsing, applying those steps along every path, helpers' summaries
(including cleanup that a helper does through an ambiguous argument), and the reports. Besides
examples, thousands of random programs are compared with an interpreter that tries their runs one
by one. No violation that it finds may be missed. Where it can try every run, and a method can end
in the same ways in all its states, each illegal call and abandoned resource that's reported without
merging has to have the path of a real run.
