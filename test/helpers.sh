# What the shell scripts share. This has no `#!` line, so it isn't run as a test.

book() { "$PROGRAM" book "$@"; }

fail() { echo "$1" >&2; exit 1; }

skip() { echo "$1" > "$SKIP_FILE"; exit 0; }

# expect_exit_code CODE COMMAND...
# Keeps the command's standard error for `expect_error`.
expect_exit_code() {
  expected_code=$1
  shift
  code=0
  "$@" 2> errors || code=$?
  [ "$code" = "$expected_code" ] ||
    fail "$*: expected exit code $expected_code, but got $code: $(cat errors)"
}

# expect_error WORDS
expect_error() { grep -qF "$1" errors || fail "expected the error '$1', but got: $(cat errors)"; }

# expect_output TEXT COMMAND...
# The command has to succeed and print just that text, in which \n ends a line.
expect_output() {
  expected_text=$1
  shift
  expect_exit_code 0 "$@" > printed
  printf '%b' "$expected_text" | cmp -s - printed ||
    fail "$*: expected '$expected_text', but got '$(cat printed)'"
}
