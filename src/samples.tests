// What the tests of several modules share: protocols, pieces of clients and small limits.
import ./flow { Graph }
import ./limits { Limits }
import ./lower
import ./program

// Returns the graph of a client that uses the protocols in `library`.
pub fn graph_of(client: Str) -> Graph { lower.build(program.parse([library, client])) }

// Returns limits that a small program can reach. The others shrink along with these two. That goes
// for the forks too, since a small limit on flags sends nearly every object down a trail.
pub fn scaled_limits(aliasings: Int = 32, combinations: Int = 64) -> Limits {
  Limits {
    aliasings,
    parameter_sets: aliasings.pow(2),
    combinations,
    forks: min(aliasings, combinations),
    short_walk_steps: combinations.pow(3),
    crowded_share_cost: combinations.ceil_div(4),
  }
}

test "at full scale, the tests' limits are the command's" { expect scaled_limits() == Limits {} }

// Statements for the variables `a` and `b`.
pub const two_files = `let a = File.open() let b = File.open()`
pub const swap_files = `let t = a a = b b = t`
pub const maybe_swap = `if ? { let t = a a = b b = t }`

pub const file_makers =
  `fn make() -> File { return File.open() } fn same(f: File) -> File { return f }`

pub const library = `
  protocol File {
    new open -> opened
    new try_open -> opened | throws
    state opened {
      read -> opened
      write -> opened | throws broken
      close -> closed
    }
    state broken { close -> closed }
    final state closed
  }

  protocol Socket {
    new create -> fresh
    final state fresh { connect -> connected }
    state connected {
      send -> connected
      close -> closed
    }
    final state closed { close -> closed }
  }

  protocol Cursor {
    new start -> unknown
    final state unknown { has_next -> true ready | false done }
    final state ready {
      has_next -> true ready
      next -> unknown
    }
    final state done { has_next -> false done }
  }
  `
