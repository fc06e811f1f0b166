#!/bin/sh
# Tests the output and exit codes of the built program, $PROGRAM. It runs in an empty folder.
set -eu

# Runs a command, saves what it prints in the files out and err, and checks its exit code.
expect_exit() {
  expected_code=$1
  shift
  code=0
  "$@" > out 2> err || code=$?
  if [ "$code" != "$expected_code" ]; then
    echo "$*: expected exit code $expected_code, but got $code: $(cat err)"
    exit 1
  fi
}

expect_text() {
  grep -qF -- "$2" "$1" || { echo "expected '$2' in $1, but got: $(cat "$1")"; exit 1; }
}

printf 'village,x,y,stream\nAsh,0,0,beck\nElm,4,0,brook\n' > in
expect_exit 0 "$PROGRAM" in
expect_text out 'Best line: x = 2'

cat in | expect_exit 0 "$PROGRAM" -
expect_text out 'Best line: x = 2'

expect_exit 0 "$PROGRAM" - --svg maps.svg < in
expect_text out 'Best line: x = 2'
expect_text maps.svg '<svg'

expect_exit 2 "$PROGRAM" - --svg in < in
expect_text err "won't replace \"in\""
cat in | expect_exit 2 "$PROGRAM" - --svg in
expect_text in 'Ash,0,0,beck'

expect_exit 0 "$PROGRAM" in --svg /dev/stdout
expect_text out '<svg'

ln -s in link
expect_exit 2 "$PROGRAM" in --svg link
expect_text in 'Ash,0,0,beck'

"$PROGRAM" in --svg /dev/stdout | cat > piped
expect_text piped '<svg'
expect_exit 0 "$PROGRAM" in --svg /dev/null
mkdir folder
expect_exit 3 "$PROGRAM" in --svg folder

expect_exit 2 "$PROGRAM" missing
expect_text err 'no such file or folder'

expect_exit 0 "$PROGRAM" --help
expect_text out usage
