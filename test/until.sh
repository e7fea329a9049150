#!/bin/sh
# --until, on a drawing export with a loop, a branch and a sourced function, under real shells.
set -e
. "$(dirname "$0")/helpers.sh"

hold_as render dwg2pdf stamp mailout pdfmerge upload
mkdir lib

# Starts a fresh job, whose script has been through sed with these arguments.
start_export() {
  stop_job
  cat > lib/common.sh <<'END'
export_plot() {
  dwg2pdf "plot$1.dwg"
  stamp "plot$1.pdf"
}
spare() { backup never; }
END
  sed -e '' "$@" > job.sh <<'END'
. ./lib/common.sh
render start
for p in 1 2 3; do
  export_plot "$p"
done
# the plots are ready
if [ -e rush ]; then
  mailout rush
else
  pdfmerge all.pdf
fi
upload all.pdf
END
  start_job $shell job.sh
}

give_up() { echo "$shell: $1"; cat out errors; exit 1; }

sleep_count() {
  cat /proc/$tool/task/*/status | awk '/^voluntary/ { n += $2 } END { print n + 0 }'
}

# Lets the tool take some looks, however slow the machine is.
expect_silence() {
  enough=$(($(sleep_count) + 6))
  for _ in $(seq 200); do
    sleep 0.3
    [ ! -s out ] && [ ! -s errors ] || give_up 'it answered too soon'
    [ "$(sleep_count)" -lt $enough ] || return 0
  done
  give_up "it isn't looking"
}

start_tool() {
  rm -f out errors
  "$PROGRAM" $job "$@" > out 2> errors &
  tool=$!
}

start_waiting() { start_tool "$@"; expect_silence; }

expect_answer() {
  for _ in $(seq 600); do
    if [ -s out ] || [ -s errors ]; then break; fi
    sleep 0.05
  done
  [ -s out ] || [ -s errors ] || give_up 'it never answered'
  code=0
  wait $tool || code=$?
  [ $code = "$1" ] || give_up "it exited with $code"
}

expect_refusal() {
  expect_answer 2
  [ ! -s out ] && grep -qF -- "$1" errors || give_up "expected an error that names $1"
}

expect_plot() {
  expect_answer 0
  expect_at 'At lib/common.sh:2 (called from 4)' "dwg2pdf plot$1.dwg"
  expect_line "  loop at line 3, likely item $1 of 3: $1"
}

for shell in bash dash; do
  start_export
  for line in 1 2; do
    expect_exit 0 $job --until $line
    expect_at 'At line 2' 'render start'
  done
  for line in 0 5 6 13 five lib/common.sh:5 lib/common.sh:6 other.sh:1; do
    start_tool --until $line
    expect_refusal $line
  done
  expect_exit 2 $job --until 12 --follow

  # It's silent through every command, and while the job is stopped.
  start_waiting --until 12
  for count in 1 2 3 4 5 6 7; do
    next_hold
    if [ $count = 3 ]; then kill -STOP -$job; expect_silence; kill -CONT -$job; fi
    expect_silence
  done
  next_hold
  expect_answer 0
  expect_at 'At line 12' 'upload all.pdf'
  expect_line '   11  fi'
  expect_exit 0 $job -u 12 --context 0
  [ "$(sed -n '4,/^$/p' out | xargs)" = '... => 12 upload all.pdf' ] || give_up 'it lists more'

  for line in 3 4 lib/common.sh:2; do
    start_export
    start_waiting --until $line
    next_hold
    expect_plot 1
  done
  next_hold
  start_waiting --until lib/common.sh:2
  next_hold
  expect_plot 2

  for line in lib/common.sh:2 8; do
    start_export
    skip 6
    start_waiting --until $line
    next_hold
    expect_answer 0
    expect_at 'At line 10' 'pdfmerge all.pdf'
  done

  start_export -e '10s/$/ \&/'
  skip 6
  start_waiting --until 10
  next_hold
  expect_answer 0
  expect_at 'In the background at line 10' 'pdfmerge all.pdf'

  start_export -e '12s/^/exec /'
  skip 7
  start_waiting --until 12
  next_hold
  expect_answer 0
  expect_at 'At line 12' 'upload all.pdf'

  # The job is killed in the loop, or in the last command before the line.
  for case in '3 12' '3 lib/common.sh:3' '7 12'; do
    start_export
    skip ${case% *}
    start_waiting --until ${case#* }
    stop_job
    expect_answer 4
    [ "$(cat out errors)" = 'The script has ended.' ] || give_up 'it should only say that it ended'
  done

  for case in 'lib/common.sh lib/common.sh:3' 'job.sh 12'; do
    start_export
    start_waiting --until ${case#* }
    echo '# a comment' >> ${case% *}
    expect_refusal ${case#* }
  done

  # The shell keeps the text of a script that's replaced.
  start_export
  skip 7
  start_waiting --until 12
  sed -i 1d job.sh
  expect_silence
  next_hold
  expect_answer 0
done
