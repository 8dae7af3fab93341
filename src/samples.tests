// Protocols that the tests of several modules share.

pub const library = `
  protocol File {
    new open -> opened
    new try_open -> opened | throws
    state opened {
      read -> opened
      write -> opened | throws broken
      close -> closed
    }
    state broken { close -> closed }
    final state closed
  }

  protocol Socket {
    new create -> fresh
    final state fresh { connect -> connected }
    state connected {
      send -> connected
      close -> closed
    }
    final state closed { close -> closed }
  }

  protocol Cursor {
    new start -> unknown
    final state unknown { has_next -> true ready | false done }
    final state ready {
      has_next -> true ready
      next -> unknown
    }
    final state done { has_next -> false done }
  }
  `
