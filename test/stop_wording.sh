#!/bin/sh
# What a plain run and --follow say of jobs that a signal has stopped.
set -e
. "$(dirname "$0")/helpers.sh"

hold_as render stamp dwg2pdf

state_of() { sed 's/.*) \(.\).*/\1/' "/proc/$1/stat"; }
first_child() { cut -d ' ' -f 1 "/proc/$job/task/$job/children"; }

# A signal takes a moment to arrive.
await_state() {
  for _ in $(seq 6000); do
    if [ "$(state_of "$2")" = "$1" ]; then return; fi
    sleep 0.01
  done
  echo "process $2 never got to state $1"
  exit 1
}

await_followed() {
  timeout 60 sh -c 'until grep -q "$1" out; do sleep 0.01; done' sh "$1" || expect_text "$1"
}

expect_stopped_lines() {
  found=$(grep -n stopped out | cut -d : -f 1 | xargs)
  [ "$found" = "$1" ] || { echo "expected just lines '$1' to say stopped in:"; cat out; exit 1; }
}

printf 'render a\nstamp b\n' > export.sh
printf 'render a &\nread -r _ < go\ndwg2pdf b\nwait\n' > jobs.sh
mkfifo go

for shell in bash dash; do
  start_job $shell export.sh
  render=$(first_child)
  kill -STOP -$job
  for pid in $job $render; do await_state T $pid; done
  expect_exit 0 $job
  expect_line ".*/export.sh (pid $job, [0-9ms]*, stopped)"
  expect_line "At line 1: .*render a (pid $render, [0-9ms]*, stopped)"
  expect_text '=> 1  '
  expect_text ' + 2  '
  [ "$(state_of $job)$(state_of $render)" = TT ]

  kill -CONT -$job
  for pid in $job $render; do await_state S $pid; done
  expect_exit 0 $job
  expect_stopped_lines ''

  kill -STOP $job
  await_state T $job
  release
  await_state Z $render
  expect_exit 0 $job --watch 0s
  expect_line "At line 1.*: the shell is stopped (pid $job, [0-9ms]*, stopped)"

  start_job $shell jobs.sh
  echo > go
  await_hold
  render=$(first_child)
  kill -STOP $render
  await_state T $render
  expect_exit 0 $job
  expect_line 'In the background at line 1: .*render a (.*, stopped)'
  expect_stopped_lines 2

  start_job $shell export.sh
  : > out
  timeout 60 "$PROGRAM" $job --follow > out &
  follower=$!
  await_followed 'At line 1'
  kill -STOP $job
  await_followed 'Stopped: the shell'
  kill -STOP -$job
  await_followed 'Stopped: .*render a'
  sleep 0.3
  kill -CONT $job
  await_followed 'Continued: the shell'
  kill -CONT -$job
  await_followed 'Continued: .*render a'
  next_hold
  await_followed 'At line 2'
  release
  wait $follower
  sed 's/^\[[0-9ms]*\] //; s,/bin/sh .*/,,' out > followed
  diff - followed <<'END'
At line 1: render a
Stopped: the shell
Stopped: render a
Continued: the shell
Continued: render a
At line 2: stamp b
The script has ended.
END
done
