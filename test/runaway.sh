#!/bin/sh
# Runs computing that never ends, and computing that has to fit, against the real limits.
set -eu

# Runs baton, saves what it prints in the files out and err, and checks its exit code. It should
# take a few seconds at most, and is given far longer in case the machine is busy.
expect_exit() {
  expected_code=$1
  shift
  code=0
  timeout 30 "$PROGRAM" "$@" > out 2> err || code=$?
  if [ "$code" != "$expected_code" ]; then
    echo "$*: expected exit code $expected_code, but got $code, for: $(cat p)"
    exit 1
  fi
}

expect_text() {
  grep -q -- "$2" "$1" || { echo "expected '$2' in $1, but got: $(head "$1")"; exit 1; }
}

expect_output() {
  printf '%s\n' "$@" | diff - out
}

# start EXIT_CODE PROCEDURE
start() {
  rm -f j
  printf '%s\n' "$2" > p
  expect_exit "$1" start p j
}

first_code() {
  awk '/^  [0-9a-f]+  / { print $1; exit }' out
}

# A bad answer is kept, and stops only the branch whose loop it keeps from ending.
start 0 'ask step: number "Every how many days?"
parallel {
  branch rota {
    i = 0
    days = []
    while i < 10 { days = days + [i] i = i + step }
    do "Post the rota for days {days}"
  }
  branch keys { do "Return the keys" }
}'
expect_exit 3 answer p j "$(first_code)" -1
expect_exit 3 next p j
expect_output '1 step done. Next:' '  74bde53c  do  Return the keys' '                (in branch keys)'
expect_text err '^baton: p:6:.*limit'

# An endless old side is named in a disagreement.
start 0 'do "Sweep"'
expect_exit 0 done p j "$(first_code)"
echo 'version v { } else { i = 0 while i < 10 { i = i - 1 } } do "Dust"' > p
expect_exit 4 next p j
expect_text err 'first disagree at step 1'
expect_text err 'stops at p:1:.*limit'

start 3 'function f(n) { if n > 0 { f(n - 1) f(n - 1) } } f(60)'
expect_text err '^baton: p:1:.*limit'

# These have to fit.
start 0 'i = 0
while i < 1000000 { i = i + 1 }
do "Count to {i}"
tickets = []
while count(tickets) < 5000 { tickets = tickets + [count(tickets) + 1] }
do "Print {tickets[5000]} tickets"'
expect_text out 'Count to 1000000$'
expect_exit 0 done p j "$(first_code)"
expect_exit 0 next p j
expect_output '1 step done. Next:' '  e68ef965  do  Print 5000 tickets'
