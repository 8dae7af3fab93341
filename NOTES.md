# Notes

## Rules that must always hold
1. A call is accepted only if it's legal in every state that the object might be in.
2. A call through a reference that could mean either of two objects never counts as definitely
   closing either one.
3. An object that might be let go unfinished is reported, on error exits too.
4. Aliases, helpers and flags hide nothing. A call counts the same by any name and at any depth, and
   a path is left out only if no run can take it, however many flags there are.
5. Each report gives a path that starts at the object's creation, follows the program, and ends at
   the illegal call or the place where the object is abandoned. It never needs one value to be both
   true and false, unless the report says that it may be impossible.
6. Input that the checker can't read or understand is never passed as correct.
7. A program that passes when its flags aren't followed also passes when they are.
8. `--short` changes neither which problems are reported, nor their order, nor the exit code.
9. Within the limits on flags and aliases, reordering functions or swapping the arms of an `if ?`
   never changes which problems are found.

## Other rules

### Input
- Files may reuse a function's name. A call means the function in its own file, or else the only
  one.
- A line, and so a `//` comment, ends with LF, CR LF or a lone CR.
- The value of a `return` or a `throw` starts on the keyword's line.
- Checking stops at the first mistake in the input. Nesting deeper than 500 levels is one.

### Who has to finish an object
- An object that a function is passed, or that it returns, is its caller's to finish. So `main`
  can't take or return one, and a helper never abandons a parameter.
- An object that's still held when the program loops forever isn't abandoned.

### Reports and summaries
- There's one report for each object and place, even if several states or paths lead there.
- After an illegal call, checking goes on as if the call had changed nothing.
- A path goes inside a helper only if that makes the object, changes it or throws while it has it,
  and only the first time that the path takes that way through it.
- Testing a flag in an `if` or a `while` adds a line to a path. Setting, copying or passing one
  doesn't, and `let both = a and b` only sets one.
- `--summaries` describes each parameter as if no other parameter were the same object.

### Ambiguous references
- A reference is ambiguous when an object that the function still holds is what it means on one path
  to the call, and isn't on another. A variable that gets a new object in each branch, or whose old
  object was closed and let go, isn't ambiguous, and a path that the flags rule out doesn't count.
- A call in a `finally` block is one call, whichever way the block was entered.
- Objects on two paths are the same one if a function got them from the same call, where the latest
  is told apart from the older ones. An object stops being the latest, in a loop and after it, when
  that call runs again, or when a later turn makes another call that gives an object for a variable
  of the same name, as in two arms that each set `next`. Once a loop is left, the turn that made an
  object no longer counts.
- A helper's paths are compared whether or not their callers' own arguments are ambiguous. A helper
  doesn't know that its caller still holds a parameter that it has overwritten. Moving code into a
  helper can do away with an uncertain cleanup only if every path does close the object.
- A call is "closing" if it takes an object from a state that isn't final to one that is. Closing
  through an ambiguous reference is an uncertain cleanup, even if every path does close the object,
  and a later call that's legal only on a closed object, such as `reopen`, is illegal. Any other
  call through such a reference counts on the paths where it means the object.

### Flags
- A saved answer doesn't change when its object does.
- The result of a helper that returned nothing may be either true or false.
- `and` and `or` stop early wherever they stand.
- If an assignment's right side throws, the variable keeps its value. A `return`'s value is fixed
  before `finally` runs.
- Assigning to a parameter leaves the caller's variable alone. A caller gets a returned object in
  just the states that its own arguments allow.
