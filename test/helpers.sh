# Shared by the shell scripts here, which run real shells and look at them with the built $PROGRAM.
# The Python scripts use held_job.py.

# A job's commands are all `hold`, which reports that it has started and then waits to be released.
mkdir bin
mkfifo started released
cat > bin/hold <<END
#!/bin/sh
echo > "$PWD/started"
read -r _ < "$PWD/released"
END
chmod +x bin/hold
PATH=$PWD/bin:$PATH

job=
stop_job() {
  if [ -n "$job" ]; then
    kill -9 "-$job" 2> /dev/null || true
    wait "$job" 2> /dev/null || true
  fi
  job=
}
trap stop_job EXIT

await_hold() { timeout 60 cat started > /dev/null; }
release() { timeout 60 sh -c 'echo > released'; }
next_hold() { release; await_hold; }
skip() { for _ in $(seq "$1"); do next_hold; done; }

# Gives `hold` these names too.
hold_as() { for name; do ln -s hold "bin/$name"; done; }

# Starts a command in a process group of its own, and waits for its first `hold`.
start_job() {
  stop_job
  setsid "$@" < /dev/null > job.log 2>&1 &
  job=$!
  await_hold
}

# Runs the tool, saves what it prints in the file out, and checks its exit code.
expect_exit() {
  expected_code=$1
  shift
  code=0
  "$PROGRAM" "$@" > out 2>&1 || code=$?
  [ "$code" = "$expected_code" ] || { echo "$*: exit code $code, with: $(cat out)"; exit 1; }
}

expect_text() {
  grep -qF -- "$1" out || { echo "expected '$1', but got:"; head -n 100 out; exit 1; }
}

# Checks that a whole line matches a pattern.
expect_line() {
  grep -qx -- "$1" out || { echo "expected a line like '$1', but got:"; head -n 100 out; exit 1; }
}

# Checks the summary's line for a command, given its start and the end of the command.
expect_at() { expect_line "$1: .*$2 (pid .*"; }
