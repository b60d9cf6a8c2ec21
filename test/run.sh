#!/bin/sh
# Tests the output and exit codes of the built program, $PROGRAM. It runs in an empty folder.
set -eu

# Runs a command, saves what it prints in the files out and err, and checks its exit code.
expect_exit() {
  expected_code=$1
  shift
  code=0
  "$@" > out 2> err || code=$?
  if [ "$code" != "$expected_code" ]; then
    echo "$*: expected exit code $expected_code, but got $code: $(cat err)"
    exit 1
  fi
}

expect_text() {
  grep -qF -- "$2" "$1" || { echo "expected '$2' in $1, but got: $(cat "$1")"; exit 1; }
}

mkdir device
printf '\001\061\310' > device/a
printf '\377\323\310' > device/b
printf 'file,heat\na,30.5\nb,-4.5\n' > device/notes.csv
expect_exit 0 "$PROGRAM" device
expect_text out '0x0000         2     big-endian     0.1       signed             heat'

printf 'file,heat\na,30.5\nb,-4.6\n' > wrong.csv
expect_exit 1 "$PROGRAM" device --notes wrong.csv
expect_text out 'heat: nothing fits'

expect_exit 0 "$PROGRAM" device --layout device/layout.csv
expect_text device/layout.csv 'heat,settled,0x0000,2,big-endian,0.1,signed'

# No other name for an example gets it replaced.
cp device/a original
ln -s device/a soft
ln device/a hard
ln -s device folder
for name in soft hard folder/a "$PWD/device/a"; do
  expect_exit 2 "$PROGRAM" device --layout "$name"
  expect_text err "it's one of the files that are read"
done
expect_exit 3 "$PROGRAM" device --layout missing/../device/a
cmp device/a original

# A file is judged by its first line alone, even through a link, and needn't be UTF-8.
ln -s original unread
expect_exit 2 "$PROGRAM" device --layout unread
expect_text err 'it holds something other than an earlier table'
cmp device/a original
cat device/layout.csv device/b > edited.csv
expect_exit 0 "$PROGRAM" device --layout edited.csv
cmp edited.csv device/layout.csv

# A pipe or a device isn't read.
mkfifo pipe
expect_exit 3 "$PROGRAM" device --layout pipe
expect_exit 0 "$PROGRAM" device --layout /dev/zero

if [ -w /dev/full ]; then
  expect_exit 3 sh -c '"$PROGRAM" device > /dev/full'
  expect_text err 'the output is incomplete'
  expect_exit 3 sh -c '"$PROGRAM" device --layout saved.csv > /dev/full'
  cmp saved.csv device/layout.csv
fi

expect_exit 2 "$PROGRAM" missing
expect_text err 'no such file or folder'

expect_exit 0 "$PROGRAM" --help
expect_text out usage
