#!/bin/sh
# Runs computing that never ends, and computing that has to fit, against the real limits.
set -eu
. "$(dirname "$0")/helpers.sh"

# start EXIT_CODE PROCEDURE
start() {
  rm -f j
  printf '%s\n' "$2" > p
  expect_exit "$1" start p j
}

first_code() {
  awk '/^  [0-9a-f]+  / { print $1; exit }' out
}

# A bad answer is kept, and stops only the branch whose loop it keeps from ending.
start 0 'ask step: number "Every how many days?"
parallel {
  branch rota {
    i = 0
    days = []
    while i < 10 { days = days + [i] i = i + step }
    do "Post the rota for days {days}"
  }
  branch keys { do "Return the keys" }
}'
expect_exit 3 answer p j "$(first_code)" -1
expect_exit 3 next p j
expect_output '1 step done. Next:' '  74bde53c  do  Return the keys' '                (in branch keys)'
expect_match err '^baton: p:6:.*limit'

# So is a correction, however many branches with a completed step it makes run away. Looking in
# `few` counts as work but takes little time. A whole limit for each branch would still take minutes.
start 0 'ask step: number "Step?"
xs = [] while count(xs) < 2000 { xs = xs + [count(xs)] }
few = [] while count(few) < 200 { few = few + [0] }
parallel for x in xs { i = 0 while i < 10 and 0 in few { i = i + step } do "Thank" }'
expect_exit 0 answer p j "$(first_code)" 1
awk 'BEGIN {
  for (n = 0; n < 2000; n++) {
    printf "{\"request\":{\"place\":[\"x = %d\"],\"wording\":\"Thank\"},", n
    printf "\"answer\":\"done\",\"at\":\"2027-01-01T00:00:00Z\"}\n"
  }
}' >> j
expect_exit 3 correct p j 1 -1 --anyway
expect_text out 'Stuck after 1 step'
expect_exit 0 correct p j 1 1
expect_text out 'Finished after 2,001 steps'

# An endless old side is named in a disagreement.
start 0 'do "Sweep"'
expect_exit 0 done p j "$(first_code)"
echo 'version v { } else { i = 0 while i < 10 { i = i - 1 } } do "Dust"' > p
expect_exit 4 next p j
expect_text err 'first disagree at step 1'
expect_match err 'stops at p:1:.*limit'

start 3 'function f(n) { if n > 0 { f(n - 1) f(n - 1) } } f(60)'
expect_match err '^baton: p:1:.*limit'

# These have to fit.
start 0 'i = 0
while i < 1000000 { i = i + 1 }
do "Count to {i}"
tickets = []
while count(tickets) < 5000 { tickets = tickets + [count(tickets) + 1] }
do "Print {tickets[5000]} tickets"'
expect_match out 'Count to 1000000$'
expect_exit 0 done p j "$(first_code)"
expect_exit 0 next p j
expect_output '1 step done. Next:' '  e68ef965  do  Print 5000 tickets'

# Defines xs, as a list of 2 to the power $1 items.
doubled() {
  echo "xs = [$2] k = 0 while k < $1 { xs = xs + xs k = k + 1 }"
}

for round in 'j = i' 'if i % 2 == 0 { t = t + i } else { t = t - 1 }' 't = f(i)' 's = "Day {i}"'; do
  start 0 "function f(n) { return n + 1 } t = 0 i = 0 while i < 1000000 { $round i = i + 1 }"
done

start 0 'xs = [] while count(xs) < 5000 { xs = xs + [["Member {count(xs)}", yes]] }'
start 0 "$(doubled 16 0) parallel for x in xs { i = 0 while i < 100 { i = i + 1 } do \"Thank\" }"

# Whatever a runaway does, it's reported in time, and the branch after it goes on.
runs_away() {
  start 3 "function f(a) { }
    function fan(n) {
      if n == 0 { ${2-} } else { parallel { branch a { fan(n - 1) } branch b { fan(n - 1) } } }
    }
    parallel { branch away { $1 } branch keys { do \"Return the keys\" } }"
  expect_text out 'Return the keys'
  expect_match err 'p:[0-9]*:[0-9]*: .*limit'
  test "$(grep -c '^Note: ' out)" -le 11
}

for round in '' 's = s + "x"' 's = "{s}x"' 'ys = ys + [i]' 'say "Day {i}"' 'version v { }' 'f(i)' \
  'for x in [1, 2] { }' 'parallel { branch a { } }' 'b = xs == zs' 'b = 1 in xs' 's = "{xs}"' \
  'f(xs)' 'for x in xs { }' 'j = 0 while j < 200 { j = j + 1 }'; do
  runs_away "$(doubled 18 0) zs = xs + [] s = \"\" ys = [] i = 0 while i < 10 { $round i = i - 1 }"
done

runs_away "$(doubled 18 0) i = [0] while yes { xs = xs i = [i[1] + 1] }"

for leaf in '' 'do "Knock"' 'say 1 / 0'; do
  runs_away 'fan(60)' "$leaf"
  runs_away "$(doubled 16 0) parallel for x in xs { parallel for y in xs { $leaf } }"
done

for branch in 'i = 0 while i < 10 { i = i - 1 }' 'do "{xs}"' 'ask y: one of xs "Which?"'; do
  runs_away "$(doubled 16 0) parallel for x in xs { $branch }"
done

# No runaway keeps a `stop` from ending the run, and nor do endless branches that each reach one.
for away in 'i = 0 while yes { i = i + 1 }' \
  "$(doubled 16 0) parallel for x in xs { parallel for y in xs { say 1 / 0 } }"; do
  start 0 "parallel { branch away { $away } branch hall { stop \"No hall\" } }"
  expect_output 'Stopped after 0 steps: No hall'
done

start 0 'function fan(n) { if n == 0 { stop "No hall" } parallel for x in [1, 2] { fan(n - 1) } }
fan(60)'
expect_output 'Stopped after 0 steps: No hall'
