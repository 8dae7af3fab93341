// Protocols and pieces of clients that the tests of several modules share.
import ./flow { Graph }
import ./lower
import ./program

// Returns the graph of a client that uses the protocols in `library`.
pub fn graph_of(client: Str) -> Graph { lower.build(program.parse([library, client])) }

// Statements for the variables `a` and `b`.
pub const two_files = `let a = File.open() let b = File.open()`
pub const swap_files = `let t = a a = b b = t`
pub const maybe_swap = `if ? { let t = a a = b b = t }`

pub const file_makers =
  `fn make() -> File { return File.open() } fn same(f: File) -> File { return f }`

pub const library = `
  protocol File {
    new open -> opened
    new try_open -> opened | throws
    state opened {
      read -> opened
      write -> opened | throws broken
      close -> closed
    }
    state broken { close -> closed }
    final state closed
  }

  protocol Socket {
    new create -> fresh
    final state fresh { connect -> connected }
    state connected {
      send -> connected
      close -> closed
    }
    final state closed { close -> closed }
  }

  protocol Cursor {
    new start -> unknown
    final state unknown { has_next -> true ready | false done }
    final state ready {
      has_next -> true ready
      next -> unknown
    }
    final state done { has_next -> false done }
  }
  `
