#!/bin/sh
# Tests the output and exit codes of the built program, $PROGRAM. It runs in an empty folder.
set -eu

# Runs a command, saves what it prints in the files out and err, and checks its exit code.
expect_exit() {
  expected_code=$1
  shift
  code=0
  "$@" > out 2> err || code=$?
  if [ "$code" != "$expected_code" ]; then
    echo "$*: expected exit code $expected_code, but got $code: $(cat err)"
    exit 1
  fi
}

expect_text() {
  grep -qF -- "$2" "$1" || { echo "expected '$2' in $1, but got: $(cat "$1")"; exit 1; }
}

echo '{"dishes": [{"name": "Tea", "price": 2}]}' > tea.json
expect_exit 0 "$PROGRAM" tea.json
expect_text out '"price": 2.00'
expect_text err 'No orders were lost.'

# The old menu is recognized through a link too.
ln -s tea.json link.json
expect_exit 2 "$PROGRAM" tea.json --out link.json
expect_text tea.json '"dishes"'

echo '{"dishes": [' > cut.json
expect_exit 1 "$PROGRAM" cut.json

expect_exit 2 "$PROGRAM" missing
expect_text err 'no such file or folder'

expect_exit 0 "$PROGRAM" --help
expect_text out usage

# The shell's redirections can't damage the old menu, or lose an output without a word.
cp tea.json before.json
expect_exit 2 sh -c '"$PROGRAM" tea.json >> tea.json'
cmp tea.json before.json
expect_exit 2 sh -c '"$PROGRAM" tea.json --out both 2> both'
expect_exit 2 sh -c '"$PROGRAM" tea.json --report both > both'
