#!/bin/sh
# Tests the output and exit codes of the built program, $PROGRAM.
set -eu

scratch=$(mktemp -d)
trap 'rm -rf "$scratch"' EXIT
cd "$scratch"

# Runs a command, saves what it prints in the files out and err, and checks its exit code.
expect_exit() {
  expected_code=$1
  shift
  code=0
  "$@" > out 2> err || code=$?
  if [ "$code" != "$expected_code" ]; then
    echo "$*: expected exit code $expected_code, but got $code: $(cat err)"
    exit 1
  fi
}

expect_text() {
  grep -qF -- "$2" "$1" || { echo "expected '$2' in $1, but got: $(cat "$1")"; exit 1; }
}

printf 'The quick brown fox\n' > base
echo '{"editor": "Ann", "suggestions": [{"start": 4, "end": 9, "text": "slow"}]}' > ann
echo '{"editor": "Bob", "suggestions": [{"start": 4, "end": 9, "text": "sly"}]}' > bob

expect_exit 0 "$PROGRAM" base ann
echo 'The slow brown fox' | diff - out

expect_exit 1 "$PROGRAM" base ann bob
diff base out
expect_text err 'conflict at 4..9'

# A round of rulings. A flag may be repeated, but a second file of rulings is refused.
expect_exit 1 "$PROGRAM" --worksheet --worksheet base ann bob
sed -e '/Ann/s/null/false/' -e '/Bob/s/null/true/' out > rulings
expect_exit 0 "$PROGRAM" --rulings rulings base ann bob
echo 'The sly brown fox' | diff - out
expect_exit 2 "$PROGRAM" --rulings rulings --rulings rulings base ann bob

expect_exit 0 "$PROGRAM" --lead Ann base ann bob
echo 'The slow brown fox' | diff - out
expect_exit 2 "$PROGRAM" --lead Ann --lead Ann base ann bob

expect_exit 2 "$PROGRAM" base missing
expect_text err 'no such file or folder'

if [ -w /dev/full ]; then
  expect_exit 3 sh -c '"$PROGRAM" base ann > /dev/full'
  expect_text err 'the output is incomplete'

  # The list of refusals is output too, but a clean merge and --json have none to lose.
  expect_exit 3 sh -c '"$PROGRAM" base ann bob 2> /dev/full'
  expect_exit 0 sh -c '"$PROGRAM" base ann 2> /dev/full'
  expect_exit 1 sh -c '"$PROGRAM" --json base ann bob 2> /dev/full'
fi

expect_exit 0 "$PROGRAM" --help
expect_text out usage
