#!/bin/sh
# An item's number is its true place in the loop's list, or isn't given.
set -e
. "$(dirname "$0")/helpers.sh"

mkdir -p plots/1 plots/1-garage work
touch plots/1/a.dwg plots/1-garage/a.dwg a.dwg b.dwg work/a.dwg
printf 'plot 7\nplot 8\n' > plots.txt

# Runs the script with the arguments 7 and 8, and checks what's said of its first item.
expect_item() {
  printf '%s\n' "$1" > export.sh
  start_job bash export.sh 7 8
  expect_exit 0 $job
  grep -qxF -- "  loop at line 1, likely $2" out || { echo "expected '$2':"; cat out; failed=1; }
}

failed=0
expect_item 'set -- "$@" 9; for p; do hold "$p"; done' 'item: 7'
expect_item 'IFS=$'"'\n'"'; for p in cover $(cat plots.txt); do hold "$p"; done' 'item: cover'
expect_item 'for p in plots/*/*.dwg; do hold "$p"; done' 'item 1 of 2: plots/1-garage/a.dwg'
expect_item 'd=plots; for p in "$d"/*/*.dwg; do hold "$p"; done' 'item: plots/1-garage/a.dwg'
expect_item 'shopt -s globstar; for p in cover **/*.dwg; do hold "$p"; done' 'item: cover'
expect_item 'for p in *.dwg; do cd work; hold "$p"; cd ..; done' 'item: a.dwg'
expect_item 'for p in *.dwg; do (cd work; hold "$p"; true); done' 'item 1 of 2: a.dwg'

# A job can outlive its loop, and the shell may or may not have moved on.
mkfifo moved
job_loop='for p in *.dwg; do (read -r _ < moved; hold "$p") & break; done'
expect_item "$job_loop; echo > moved; wait; cd work" 'item 1 of 2: a.dwg'
expect_item "$job_loop; cd work; echo > ../moved; wait" 'item: a.dwg'
exit $failed
