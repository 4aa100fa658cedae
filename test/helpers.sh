# What the scripts here and in slow/ share. It has no #! line, so it isn't run as a test itself.

out=$(mktemp)
trap 'rm -f "$out"' EXIT

# Runs the built program, and keeps what it prints in the file $out.
run() {
  "${PROGRAM:-tmp/main}" "$@" > "$out"
}

fail() {
  echo "$1, but got:"
  cat "$out"
  exit 1
}

# Expects that some line of the last run contains this text.
expect_line() {
  grep -qF -- "$1" "$out" || fail "expected '$1'"
}
