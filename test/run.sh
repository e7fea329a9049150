#!/bin/sh
# Finding the script of a real shell, however it was started.
set -e
. "$(dirname "$0")/helpers.sh"

for shell in bash dash; do
  printf 'hold first\nhold second\n' > export.sh
  start_job $shell -e export.sh north
  expect_exit 0 $job
  expect_text '=> 1  hold first'
  expect_text ' + 2  hold second'

  # The shell still has the old text open.
  rm export.sh
  echo 'hold other' > export.sh
  expect_exit 0 $job
  expect_text '=> 1  hold first'

  start_job $shell -c 'hold inline; true'
  expect_exit 0 $job
  expect_text '=> 1  hold inline; true'
done

# With no #! line, bash runs the script in a copy of itself.
printf 'echo $$ > pid\nhold bare\n' > bare
chmod +x bare
start_job bash -c './bare; true'
expect_exit 0 "$(cat pid)"
expect_text '=> 2  hold bare'

start_job timeout 60 hold
expect_exit 1 $job
expect_text "it isn't a shell"

expect_exit 2 north
expect_exit 0 --help
expect_text usage

# However a shell comes to its last command, --follow lasts as long as that does.
printf 'hold first\nexec hold last\n' > export.sh
for shell in bash dash; do
  for operands in export.sh "-c 'hold first; hold last'" "-c 'hold first; exec env hold last'"; do
    eval "start_job $shell $operands"
    rm -f lines
    mkfifo lines
    timeout 60 "$PROGRAM" $job --follow > lines &
    exec 3< lines
    read -r _ <&3
    next_hold
    timeout 30 grep -q 'hold last' <&3 || { echo "$shell $operands: it ended early"; exit 1; }
    release
    cat <&3 > out
    expect_text 'The script has ended.'
  done
done
