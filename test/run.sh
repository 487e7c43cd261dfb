#!/bin/sh
# Takes the example through a whole handover, revising it midway, with the built program, $PROGRAM.
set -eu
. "$(dirname "$0")/helpers.sh"

# reply COMMAND WORDING [ANSWER] replies to the first open request that has that wording.
reply() {
  command=$1
  expect_exit 0 next p j
  request=$(grep -F -- "$2" out | awk 'NR == 1 { print $1 }')
  shift 2
  expect_exit 0 "$command" p j "$request" "$@"
}

example=$(dirname "$0")/../examples/handover.baton
cp "$example" p
expect_exit 0 start p j
reply answer 'Which roles' 'chair, treasurer'
reply answer 'new treasurer' Bo
reply answer 'new chair' Zoë
reply done 'Walk Bo'

# An undeclared edit to a completed errand is refused.
cp j before
sed 's/binder/shared drive/' "$example" > p
expect_exit 4 next p j
expect_text err 'first disagree at step 4'
expect_exit 4 done p j "$request"
cmp j before

# Once it's declared, this run goes on as it began.
sed 's/do "Walk.*/version drive { do "Share the drive" } else { & }/' "$example" > p
reply done 'Walk Zoë'
reply answer 'How many keys' 1
reply answer 'Who will sign' bo
reply done 'Take Bo'
reply done 'call the bank'
reply answer 'confirmed the change' no
reply done 'Pay the porter 30'
reply done 'call the bank'
reply answer 'confirmed the change' yes
reply done 'new officers: Zoë, Bo'
expect_text out 'Bo holds the account'
expect_text out 'Finished after 14 steps.'

expect_exit 0 log j
expect_text out '2. Who is the new treasurer? -> Bo'

# README.md warns that this answer comes back, though it was about another signer.
expect_exit 0 correct p j 7 Zoë --anyway
reply done 'Take Zoë'
reply done 'call the bank'
reply done 'call the bank'
expect_text out 'Back: 13. Has the bank confirmed the change? -> yes'

expect_exit 0 --help
expect_text out usage

# A new run takes a version's new side, even if the old one never ends.
echo 'i = 0 while i < 2 { version count_up { i = i + 1 } } do "Lock up"' > p
expect_exit 0 start p k
expect_text out 'Lock up'
