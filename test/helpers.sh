# What the scripts here share. Each of them starts in an empty folder, with the built program's path
# in $PROGRAM.
set -eu

# No run needs more than a few seconds, so this stops one that hangs or takes quadratic time.
cpu_seconds=15

fail() {
  echo "$1"
  exit 1
}

# Every run of the program goes through this.
flushes() (
  ulimit -t $cpu_seconds
  exec "$PROGRAM" "$@"
)

# `expect_exit CODE ARGUMENT...` runs the program, and saves what it prints in the files out and err.
expect_exit() {
  expected_code=$1
  shift
  code=0
  flushes "$@" > out 2> err || code=$?
  [ "$code" -le 128 ] || fail "$*: was killed, or took over $cpu_seconds s"
  [ "$code" = "$expected_code" ] ||
    fail "$*: expected exit code $expected_code, but got $code: $(head -c 1000 err)"
}

expect_first_line() {
  found=$(head -n 1 out)
  [ "$found" = "$1" ] || fail "expected '$1' on the first line, but got '$found'"
}

# `expect_count N PATTERN` checks how many lines of the output match.
expect_count() {
  found=$(grep -c -- "$2" out) || true
  [ "$found" = "$1" ] || fail "expected $1 lines with '$2', but got $found"
}

# `expect_text FILE TEXT` checks that the text is somewhere in the file.
expect_text() {
  grep -qF -- "$2" "$1" || fail "expected '$2' in $1, but got: $(head -c 1000 "$1")"
}

# Calls the function with this name in a folder of its own, so that no case can use another's files.
run_case() {
  echo "case: $1"
  mkdir "$1"
  (cd "$1"; "$1")
  rm -r "$1"
}
