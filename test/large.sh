#!/bin/sh
# Replays a journal of 50,000 steps with 50,000 more open, which has to stay a matter of seconds.
set -eu

echo 'ask all: list "Who?" parallel for who in all { do "Thank" say who do "Wave" }' > p
"$PROGRAM" start p j > out
awk -v count=50000 -v at='"at":"2027-01-01T00:00:00Z"' 'BEGIN {
  printf "{\"request\":{\"wording\":\"Who?\",\"question\":{\"name\":\"all\",\"kind\":\"list\"}},"
  printf "\"answer\":{\"list\":[\"m1\""
  for (n = 2; n <= count; n++) printf ",\"m%d\"", n
  printf "]},%s}\n", at
  for (n = count; n >= 1; n--) {
    printf "{\"request\":{\"place\":[\"who = \\\"m%d\\\"\"],\"wording\":\"Thank\"},", n
    printf "\"answer\":\"done\",%s}\n", at
  }
}' >> j

"$PROGRAM" next p j > out
test "$(grep -c ' do  ' out)" = 50000

# One branch can stop all the others, whose steps still count, and so can all but one at once.
for condition in 'who == "m2"' 'who != "m1"'; do
  sed "s/say who/& if $condition { stop \"No {who}\" }/" p > stopped
  "$PROGRAM" next stopped j > stopped_out
  printf 'Note: m2\n\nStopped after 50,001 steps: No m2\n' | diff - stopped_out
done

"$PROGRAM" done p j "$(awk '/Wave/ { print $1; exit }' out)" > out
test "$(grep -c ' do  Wave' out)" = 49999

# All those steps can be set aside together, and come back by a reply or by a correction.
echo 'ask gate: yesno "Wait?" if gate { do "Wait" }' | cat - p > gated
"$PROGRAM" start gated g > out
"$PROGRAM" answer gated g "$(awk '/Wait/ { print $1; exit }' out)" no > out
tail -n +2 j >> g
"$PROGRAM" correct gated g 1 yes --anyway > out
test "$(grep -c '^Set aside: ' out)" = 50002
code=$(awk '/ do  Wait/ { print $1 }' out)
"$PROGRAM" log g > out
test "$(grep -c '^   set aside' out)" = 50002
cp g h
"$PROGRAM" done gated g "$code" > out
test "$(grep -c '^Back: ' out)" = 50002
"$PROGRAM" correct gated h 1 no > out
test "$(grep -c '^Back: ' out)" = 50002

# Watching for a loop that never ends mustn't slow down one that holds a huge value.
echo 'xs = [] i = 0 while i < 18 { xs = [xs, xs] i = i + 1 }
  i = 0 while i < 1000000 { xs = [xs[1], xs[2]] i = i + 1 } do "Rest"' > p
"$PROGRAM" start p k > out
grep -q Rest out

# Checking stays quick with many alike questions on an old side, and with many that have moved.
awk 'BEGIN {
  print "version apart { } else {"
  for (n = 0; n < 50000; n++) print "ask ok: yesno \"Close it?\""
  print "}"
  for (n = 0; n < 1000; n++) printf "version m%d { ask who%d: text \"Who?\" }\n", n, n
  for (n = 0; n < 1000; n++) {
    printf "version m%d { } else { ask who%d: text \"Who?\" } say who%d\n", n, n, n
  }
}' > p
timeout 30 "$PROGRAM" check p > out
