fn use_after_close() {
  let file = File.open("notes")
  let alias = file
  finish(alias)
  file.read()
}

fn finish(f: File) {
  f.close()
}

fn skipped_setup(is_online) {
  let socket = Socket.create()
  if is_online { socket.connect() }
  socket.send("hello")
  socket.close()
}

fn forgotten_cleanup() {
  let file = File.open("notes")
  file.write("text")
  file.close()
}
