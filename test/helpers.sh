# What the scripts share.

# A step that adds 1 to its state, for `sh -c`.
count='read n; echo $((n + 1))'

fail() { echo "$*"; exit 1; }
expect_text() { grep -qF -- "$2" "$1" || fail "expected '$2' in $1, but got: $(cat "$1")"; }

# Usage: expect_exit CODE COMMAND. What it prints is left in the files out and err.
expect_exit() {
  expected=$1
  shift
  code=0
  "$@" > out 2> err || code=$?
  [ "$code" = "$expected" ] || fail "$*: exited with $code, not $expected: $(cat err)"
}

expect_output() { [ "$(cat out)" = "$1" ] || fail "expected '$1', but got: $(cat out)"; }

# Usage: expect_equal WHAT FOUND EXPECTED
expect_equal() { [ "$2" = "$3" ] || fail "$1 is '$2', not '$3'"; }

wait_for() { timeout 30 sh -c 'until [ -e "$0" ]; do sleep 0.02; done' "$1" || fail "no $1"; }
