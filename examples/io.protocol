protocol File {
  new open -> opened | throws
  state opened {
    read, write -> opened | throws broken
    close -> closed
  }
  state broken { close -> closed }
  final state closed
}

protocol Socket {
  new create -> fresh
  final state fresh { connect -> connected | throws fresh }
  state connected {
    send -> connected
    close -> closed
  }
  final state closed
}

protocol Cursor {
  new query -> unknown
  final state unknown { has_next -> true ready | false done }
  final state ready { next -> unknown }
  final state done
}
