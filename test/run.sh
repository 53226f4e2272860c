#!/bin/sh
# Tests the output and exit codes of the built program, $PROGRAM. It runs in an empty folder.
set -eu
example=$(dirname "$0")/../example
cp "$example/policy.json" "$example/history.jsonl" .

# Runs a command, saves what it prints in the files out and err, and checks its exit code.
expect_exit() {
  expected_code=$1
  shift
  code=0
  "$@" > out 2> err || code=$?
  if [ "$code" != "$expected_code" ]; then
    echo "$*: expected exit code $expected_code, but got $code: $(cat err)"
    exit 1
  fi
}

expect_exit 0 "$PROGRAM" policy.json history.jsonl --as-of 2027-03-31 --journal
diff "$example/report.txt" out

# README.md's example runs as shown. The program is already built, so `stet build` is left out.
readme_block() { sed -n "/^\`\`\`$1\$/,/^\`\`\`\$/p" "$example/../README.md" | sed '1d;$d'; }
mkdir tmp example
cp policy.json example
cp "$PROGRAM" tmp/main
expect_exit 0 sh -ec "$(readme_block sh | grep -vx 'stet build')"
grep -qF 'Standing on' out
readme_block text | diff - out

expect_exit 1 "$PROGRAM" policy.json policy.json --as-of 2027-03-31
grep -qF 'line 1' err

expect_exit 1 "$PROGRAM" policy.json /dev/null --as-of 2027-03-31
grep -qF 'the history has no events' err

expect_exit 2 "$PROGRAM" policy.json missing --as-of 2027-03-31
grep -qF 'no such file or folder' err

# A report that can't be written mustn't look like a success.
to_full_disk() { "$@" > /dev/full; }
if [ -c /dev/full ]; then
  expect_exit 3 to_full_disk "$PROGRAM" policy.json history.jsonl --as-of 2027-03-31
  grep -qF 'the output is incomplete' err
fi
