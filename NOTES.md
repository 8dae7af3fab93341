# Notes

## Open questions about the spec
- **Which languages are read?** The spec names none, so the checker has two small ones of its own,
  for protocols and for clients. Objects are held in variables, and there are no fields or lists.
- **What if every path does close the object, but through an ambiguous reference?** Say `x` and `y`
  may have been swapped, and then both are closed. The spec says that such a call *never* counts as
  definitely closing, so this is reported, as an "uncertain cleanup". A later call that's legal only
  on a closed object, such as `reopen`, is reported as illegal.
- **When could a reference "mean either of two objects"?** When an object that the function still
  holds is what the reference means on one path to the call, and isn't on another. A variable that
  gets a new object in each branch, or whose old object was closed and let go, isn't ambiguous.
  A call in a `finally` block is one call, whichever way the block was entered. An ambiguous
  argument stays ambiguous inside the helper.
- **Which objects on two paths are the same one?** Those that a function got from the same call,
  where the latest is told apart from the older ones, which count as one. In a helper, it's the one
  that was passed in the same state, as the same parameters. So the paths that a helper takes for
  an open file aren't compared with those that it takes for a closed one. Nor does a helper know
  that its caller still holds a parameter that it has overwritten. Either way, moving code into a
  helper can do away with an uncertain cleanup, though only if every path does close the object.
- **Which calls are "closing"?** Those that take an object from a state that isn't final to one that
  is. Any other call through an ambiguous reference counts on the paths where it means the object.
  So if a file has to be closed and then deleted, only `delete` needs a sure reference. The other
  choice is to doubt every change of state through such a reference.
- **Should a helper that nothing calls fail the check?** `fn f(a: File) { a.close() a.read() }` is
  wrong in every state, but no object reaches it, so there's no path from a creation to show. It
  gets a note, and the exit code is 0. The other choice is to report it without such a path.

## Rules that must always hold
1. A call is accepted only if it's legal in every state that the object might be in.
2. A call through a reference that could mean either of two objects never counts as definitely
   closing either one.
3. An object that might be let go unfinished is reported, on error exits too.
4. Aliases and helper functions hide nothing: a call counts the same by any name and at any depth.
5. Each report gives a path that starts at the object's creation, follows the program, and ends at
   the illegal call or the place where the object is abandoned.
6. Input that the checker can't read or understand is never passed as correct.

## Other rules
- Every function is checked for the objects that it makes, whether or not anything calls it.
- A parameter is checked in the states that real callers pass. If no object reaches it, a note says
  so, and the exit code doesn't change.
- An object that a function returns is its caller's to finish, so `main` can't take or return one.
- An object that a function is passed stays its caller's to finish. It's never abandoned there.
- An object that's still held when the program loops forever isn't abandoned.
- After an illegal call, checking goes on as if the call had changed nothing.
- There's one report for each object and place, even if several states or paths lead there. Objects
  that come from the same call in their function count as one.
- An uncertain cleanup isn't reported where the same object is also reported as abandoned.
- A path goes inside a helper only if that makes the object, changes it or throws while it has it,
  and only the first time that the path takes that way through it.
- `--summaries` describes each parameter as if no other parameter were the same object.
- Files may reuse a function's name. A call means the function in its own file, or else the only one.
- A line, and so a `//` comment, ends with LF, CR LF or a lone CR.
- The value of a `return` or a `throw` starts on the keyword's line.
- Checking stops at the first mistake in the input. Nesting deeper than 500 levels is one.
