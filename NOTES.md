# Notes

## Open questions about the spec
- **May a very large program lose a pass that it had by luck?** Past 64 combinations, a value that
  doesn't go with its object sometimes survived, and a program could pass by that. Keeping all of
  those is what used up the memory. So they're kept until a check has taken 262,144 steps, about a
  third of a second, and after that only as far as the rule on 64 combinations promises.
- **Is it enough to keep flags apart for 32 further sets of names in the helpers that hand an object
  down?** The promise on flags that go with names gives no limit, but each helper that ties a flag
  to an optional alias doubles the work. Past 32 for one object, such a flag may be forgotten, and
  the report says so. The names in the object's own function have no such limit.

## Rules that must always hold
1. A call is accepted only if it's legal in every state that the object might be in.
2. A call through a reference that could mean either of two objects never counts as definitely
   closing either one.
3. An object that might be let go unfinished is reported, on error exits too.
4. Aliases and helper functions hide nothing: a call counts the same by any name and at any depth.
5. Each report gives a path that starts at the object's creation, follows the program, and ends at
   the illegal call or the place where the object is abandoned.
6. Input that the checker can't read or understand is never passed as correct.
7. A path is left out only if no run can take it. No flag, however many there are, hides an illegal
   call, an abandoned resource or an uncertain cleanup.
8. A report's path never needs one value to be both true and false, unless it says that it may be
   impossible.
9. A program that passes when its flags aren't followed also passes when they are.
10. `--short` changes neither which problems are reported, nor their order, nor the exit code.
11. Within the limits on flags and aliases, reordering functions or swapping the arms of an `if ?`
    never changes which problems are found.

## Other rules
- The checker has two small languages of its own, for protocols and for clients. Objects are held
  in variables, and there are no fields or lists.
- Every function is checked for the objects that it makes, with every value of its plain
  parameters, whether or not anything calls it.
- A parameter is checked in the states, and with the values, that real callers pass. If no object
  reaches it, a note says so, and the exit code doesn't change, even if it's wrong in every state.
- An object that a function returns is its caller's to finish, so `main` can't take or return one.
- An object that a function is passed stays its caller's to finish. It's never abandoned there.
- An object that's still held when the program loops forever isn't abandoned.
- After an illegal call, checking goes on as if the call had changed nothing.
- There's one report for each object and place, even if several states or paths lead there. Objects
  that come from the same call in their function count as one.
- An uncertain cleanup isn't reported where the same object is also reported as abandoned.
- A path goes inside a helper only if that makes the object, changes it or throws while it has it,
  and only the first time that the path takes that way through it.
- `--short` only leaves lines out of paths: the steps inside helpers, and the "it's passed to"
  lines. A path's first and last lines stay at any depth, and so does a call that "doesn't count as
  finishing it". A path that ends inside a helper also keeps the last "it's passed to" of the
  object's own function. Nothing marks the gaps.
- `--summaries` describes each parameter as if no other parameter were the same object.
- Files may reuse a function's name. A call means the function in its own file, or else the only one.
- A line, and so a `//` comment, ends with LF, CR LF or a lone CR.
- The value of a `return` or a `throw` starts on the keyword's line.
- Checking stops at the first mistake in the input. Nesting deeper than 500 levels is one.

### Ambiguous references
- A reference is ambiguous when an object that the function still holds is what it means on one
  path to the call, and isn't on another. A variable that gets a new object in each branch, or whose
  old object was closed and let go, isn't ambiguous. A call in a `finally` block is one call,
  whichever way the block was entered. An ambiguous argument stays ambiguous inside the helper.
- A path that the flags rule out makes nothing ambiguous. Paths that differ in a flag are compared
  like any others, at a call that both reach, inside a helper too.
- If one caller passes `true` and another `false`, a helper's reference that depends on that flag is
  ambiguous for both, whether or not their own arguments are ambiguous.
- Objects on two paths are the same one if a function got them from the same call, where the latest
  is told apart from the older ones, which count as one. In a helper, it's the one that was passed
  in the same state, as the same parameters. A helper doesn't know that its caller still holds a
  parameter that it has overwritten. So moving code into a helper can do away with an uncertain
  cleanup, though only if every path does close the object.
- Inside a loop, an object that an earlier turn made is never the same one as this turn's. Once the
  loop is left, the turn no longer counts.
- An object also stops being the latest, in the loop and after it, when a later turn makes another
  call that gives an object for a variable of the same name, as in two arms that each set `next`.
- A call is "closing" if it takes an object from a state that isn't final to one that is. Any other
  call through an ambiguous reference counts on the paths where it means the object.
- Closing through an ambiguous reference is an uncertain cleanup, even if every path does close the
  object. A later call that's legal only on a closed object, such as `reopen`, is illegal.
- Once a helper's parameters have come in more than 1,024 combinations, later ones are merged.

### Flags
- On any run, each plain value is true or false, and stays so. `true` and `false` are what they say,
  and a protocol's test gives the answer of the arrow that it took. Anything else may be either,
  including the result of a helper that returned nothing.
- A variable and its copies agree until one is assigned. A saved answer doesn't change when its
  object does.
- Any condition may stand wherever plain data may, and `and` and `or` stop early there too.
- If an assignment's right side throws, the variable keeps its value. A `return`'s value is fixed
  before `finally` runs.
- Values go into helpers and come back, with the states that go with them. Assigning to a parameter
  leaves the caller's variable alone. A caller gets a returned object in just the states that its
  own arguments allow.
- Setting, copying or passing a flag adds no line to a path, and testing one in an `if` or a `while`
  does. `let both = a and b` sets a flag, so it adds no line.
- A row of `--summaries` covers every value of the plain parameters. A parameter's row has `true` or
  `false` before an ending that comes only with that result.
- Up to 64 combinations of the values that are still to be read at one point are followed exactly.
  Past that, values may be forgotten, but never one that's the same on all the paths that get there
  with the object in the same state, under the same names. That holds on the way into a helper too,
  at any depth. A report that rests on a forgotten value says so.
- A row of `--summaries` may forget a value that goes only with the names in a helper, or that
  another row passes differently.
- If aliases were merged and there are reports, the program still passes if a second check, which
  ignores flags, finds nothing.
- Whether a variable may be unassigned, or a function may end without its object, is judged without
  flags.
