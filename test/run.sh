#!/bin/sh
# Takes the example through a whole handover, revising it midway, with the built program, $PROGRAM.
set -eu

# Runs a command, saves what it prints in the files out and err, and checks its exit code.
expect_exit() {
  expected_code=$1
  shift
  code=0
  "$@" > out 2> err || code=$?
  if [ "$code" != "$expected_code" ]; then
    echo "$*: expected exit code $expected_code, but got $code: $(cat err)"
    exit 1
  fi
}

expect_text() {
  grep -qF -- "$2" "$1" || { echo "expected '$2' in $1, but got: $(cat "$1")"; exit 1; }
}

# reply COMMAND WORDING [ANSWER] replies to the first open request that has that wording.
reply() {
  command=$1
  expect_exit 0 "$PROGRAM" next p j
  request=$(grep -F -- "$2" out | awk 'NR == 1 { print $1 }')
  shift 2
  expect_exit 0 "$PROGRAM" "$command" p j "$request" "$@"
}

example=$(dirname "$0")/../examples/handover.baton
cp "$example" p
expect_exit 0 "$PROGRAM" start p j
reply answer 'Which roles' 'chair, treasurer'
reply answer 'new treasurer' Bo
reply answer 'new chair' Zoë
reply done 'Walk Bo'

# An undeclared edit to a completed errand is refused.
cp j before
sed 's/binder/shared drive/' "$example" > p
expect_exit 4 "$PROGRAM" next p j
expect_text err 'first disagree at step 4'
expect_exit 4 "$PROGRAM" done p j "$request"
cmp j before

# Once it's declared, this run goes on as it began.
sed 's/do "Walk.*/version drive { do "Share the drive" } else { & }/' "$example" > p
reply done 'Walk Zoë'
reply answer 'How many keys' 1
reply answer 'Who will sign' bo
reply done 'Take Bo'
reply done 'call the bank'
reply answer 'confirmed the change' no
reply done 'Pay the porter 30'
reply done 'call the bank'
reply answer 'confirmed the change' yes
reply done 'new officers: Zoë, Bo'
expect_text out 'Bo holds the account'
expect_text out 'Finished after 14 steps.'

expect_exit 0 "$PROGRAM" log j
expect_text out '2. Who is the new treasurer? -> Bo'

expect_exit 0 "$PROGRAM" --help
expect_text out usage

# A new run takes a version's new side, even if the old one never ends.
echo 'i = 0 while i < 2 { version count_up { i = i + 1 } } do "Lock up"' > p
expect_exit 0 "$PROGRAM" start p k
expect_text out 'Lock up'
