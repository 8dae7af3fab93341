#!/bin/sh
# Tests the output and exit codes of the built program, $PROGRAM. It runs in an empty folder.
set -eu

# Runs a command, saves what it prints in the files out and err, and checks its exit code.
expect_exit() {
  expected_code=$1
  shift
  code=0
  "$@" > out 2> err || code=$?
  if [ "$code" != "$expected_code" ]; then
    echo "$*: expected exit code $expected_code, but got $code: $(cat err)"
    exit 1
  fi
}

expect_text() {
  grep -qF -- "$2" "$1" || { echo "expected '$2' in $1, but got: $(cat "$1")"; exit 1; }
}

cat > file.protocol <<'END'
protocol File {
  new open -> opened
  state opened { close -> closed }
  final state closed
}
END
echo 'fn main() { File.open().close() }' > good.client
echo 'fn main() { File.open() }' > bad.client

expect_exit 0 "$PROGRAM" file.protocol good.client
expect_text out 'no problems'

expect_exit 1 "$PROGRAM" good.client bad.client file.protocol
expect_text out 'bad.client:1:13: abandoned resource'

echo 'fn finish(f: File) { f.close() }' > helper.client
expect_exit 0 "$PROGRAM" --summaries file.protocol helper.client
expect_text out 'f: opened -> closed'

expect_exit 1 "$PROGRAM" bad.client --short file.protocol
expect_text out 'bad.client:1:13: abandoned resource'

expect_exit 2 "$PROGRAM" missing
expect_text err 'no such file or folder'

expect_exit 0 "$PROGRAM" --help
expect_text out usage
expect_text out '--short '
