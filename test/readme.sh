#!/bin/sh
# Runs README.md's console examples in order. They have to print what it shows, apart from dates.
set -eu

top=$(dirname "$0")/..
cp -R "$top/examples" .
awk '/^```/ { inside = ($0 == "```console"); next } inside' "$top/README.md" > shown
grep -q '^\$ baton ' shown

baton() { "$PROGRAM" "$@"; }

sed -n 's/^\$ //p' shown | while IFS= read -r command; do
  printf '$ %s\n' "$command"
  eval "$command" 2>&1 || true  # Some examples show a refusal.
done > printed

without_dates() { sed -E 's/[0-9]{4}-[0-9]{2}-[0-9]{2}/DATE/g' "$1"; }

without_dates shown > expected
without_dates printed | diff expected -
