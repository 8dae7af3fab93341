fn main() {
  let log = open_log()
  try {
    let rows = Cursor.query("select name from users")
    while rows.has_next() {
      let row = rows.next()
      if not row { continue }
      append(log, row)
    }
  } finally {
    log.close()
  }
}

fn open_log() -> File {
  try {
    return File.open("export.log")
  } catch {
    return File.open("fallback.log")
  }
}

fn append(file: File, line) {
  file.write(line)
}
