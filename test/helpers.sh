# What the scripts in this folder share. Each runs in an empty folder, where the file out holds what
# the program last printed.

# The scripts' Python imports farms.py from this folder.
export PYTHONPATH="$(dirname "$0")" PYTHONDONTWRITEBYTECODE=1

# Runs a command, saves what it prints in the files out and err, and checks its exit code.
expect_exit() {
  expected_code=$1
  shift
  code=0
  "$@" > out 2> err || code=$?
  if [ "$code" != "$expected_code" ]; then
    echo "$*: expected exit code $expected_code, but got $code: $(cat err)"
    exit 1
  fi
}

# Takes a file, and some text that it has to contain.
expect_text() {
  grep -qF -- "$2" "$1" || { echo "expected '$2' in $1, but got: $(cat "$1")"; exit 1; }
}

# Takes a number, and a pattern that just that many lines of the file out have to match.
expect_count() {
  count=$(grep -c -- "$2" out || true)
  [ "$count" = "$1" ] || { echo "expected $1 lines with '$2', but got $count"; exit 1; }
}

# The next two compare the work of two runs. They count processor time, so that a slow or busy
# machine doesn't change the answer.

# Runs the program with its output in the file out, and prints the seconds that it took, rounded up.
seconds_for() {
  python3 - "$PROGRAM" "$@" <<'PYTHON'
import math, os, subprocess, sys

subprocess.run(sys.argv[1:], stdout=open("out", "w"), check=True)
print(math.ceil(os.times().children_user + os.times().children_system))
PYTHON
}

# Runs it in the same way, and fails if it takes more than these seconds.
expect_within() {
  limit=$1
  shift
  (ulimit -t "$limit"; exec "$PROGRAM" "$@" > out) || {
    echo "$*: it failed, or took over $limit s"
    exit 1
  }
}
