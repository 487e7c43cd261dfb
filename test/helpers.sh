# What the scripts share. They keep the procedure in p and the journal in j.

# expect_exit EXIT_CODE ARGUMENT... runs baton, and saves what it prints in the files out and err.
# It should take a few seconds at most, and is given far longer in case the machine is busy.
expect_exit() {
  expected_code=$1
  shift
  exit_code=0
  timeout 30 "$PROGRAM" "$@" > out 2> err || exit_code=$?
  if [ "$exit_code" != "$expected_code" ]; then
    echo "$*: expected exit code $expected_code, but got $exit_code: $(head err)"
    echo "The procedure is: $(cat p)"
    exit 1
  fi
}

# expect_text FILE TEXT
expect_text() {
  grep -qF -- "$2" "$1" || { echo "expected '$2' in $1, but got: $(head "$1")"; exit 1; }
}

# expect_match FILE REGULAR_EXPRESSION
expect_match() {
  grep -q -- "$2" "$1" || { echo "expected $1 to match '$2', but got: $(head "$1")"; exit 1; }
}

# expect_output LINE...
expect_output() {
  printf '%s\n' "$@" | diff - out
}
