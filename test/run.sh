#!/bin/sh
# Tests the output and exit codes of the built program, $PROGRAM. It runs in an empty folder.
set -eu

# Runs a command, saves what it prints in the files out and err, and checks its exit code.
expect_exit() {
  expected_code=$1
  shift
  code=0
  "$@" > out 2> err || code=$?
  if [ "$code" != "$expected_code" ]; then
    echo "$*: expected exit code $expected_code, but got $code: $(cat err)"
    exit 1
  fi
}

expect_text() {
  grep -qF -- "$2" "$1" || { echo "expected '$2' in $1, but got: $(cat "$1")"; exit 1; }
}

printf 'name,genitive,variants\nJón,Jóns,Joen\n' > names
printf 'id,name,father,mother\nJ,Jón Jónsson,,\n' > register
printf 'year,household,name,age,entry\n1835,Hóll,Jón,30,J\n1845,Hóll,Joen,45,J\n' > census

expect_exit 1 "$PROGRAM" names register census
expect_text out 'Jón Jónsson (J, register line 2) is probably 2 people.'

expect_exit 0 "$PROGRAM" names register census --tolerance 5
expect_text out 'Found 0 likely fused entries'

if [ -w /dev/full ]; then
  expect_exit 3 sh -c '"$PROGRAM" names register census > /dev/full'
  expect_text err 'the report is incomplete'
fi

expect_exit 2 "$PROGRAM" names register census --rulings old --rulings new
expect_text err '--rulings was given twice'

expect_exit 2 "$PROGRAM" names register missing
expect_text err 'no such file or folder'

expect_exit 0 "$PROGRAM" --help
expect_text out usage
