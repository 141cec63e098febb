# Helpers for scripts that compare the work of two runs. They count processor time, so that a slow
# or busy machine doesn't change the answer.

# Runs the program with its output in the file out, and prints the seconds that it took, rounded up.
seconds_for() {
  python3 - "$PROGRAM" "$@" <<'PYTHON'
import math, os, subprocess, sys

subprocess.run(sys.argv[1:], stdout=open("out", "w"), check=True)
print(math.ceil(os.times().children_user + os.times().children_system))
PYTHON
}

# Runs it in the same way, and fails if it takes more than these seconds.
expect_within() {
  limit=$1
  shift
  (ulimit -t "$limit"; exec "$PROGRAM" "$@" > out) || {
    echo "$*: it failed, or took over $limit s"
    exit 1
  }
}
