# Helpers that the scripts here share. This has no #! line, so it isn't run as a test.

riffle() { timeout 30 "$PROGRAM" "$@"; }

# Runs a command, saves what it prints in the files out and err, and checks that it exits with $1.
expect_exit() {
  expected_code=$1
  shift
  code=0
  ("$@") > out 2> err || code=$?
  if [ "$code" != "$expected_code" ]; then
    echo "$*: expected exit code $expected_code, but got $code: $(cat err)"
    exit 1
  fi
}
