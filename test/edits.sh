#!/bin/sh
# A script whose text is changed in place while it runs gets a note, and one that isn't gets none.
set -e
. "$(dirname "$0")/helpers.sh"

printf '# new\n# new\nhold first\n' > new.sh
touch -d '1 day ago' new.sh

# Changes the script while it's followed, and looks at it afresh afterward.
try_change() {
  change=$1 notes=$2
  printf 'hold first\nhold same\nhold same\n' > export.sh
  touch -d "${3:-now}" export.sh
  start_job bash export.sh
  rm -f lines
  mkfifo lines
  timeout 60 "$PROGRAM" $job --follow > lines &
  exec 3< lines
  read -r first <&3

  sleep 1.2
  eval "$change"
  expect_exit 0 $job --watch 0s
  expect_text 'hold first (pid'
  expect_text 'At line '
  sleep 0.5  # --follow looks 20 times a second
  stop_job
  { echo "$first"; cat <&3; } > followed
  for output in out followed; do
    [ "$(grep -c 'edited since it started' $output)" = "$notes" ] \
      || { echo "$change: expected $notes notes in:"; cat $output; exit 1; }
  done
}

try_change 'cat new.sh > export.sh' 1
try_change 'echo sync >> export.sh' 1
try_change 'cp -p new.sh export.sh' 1
try_change 'cp new.sh export.sh; rm export.sh' 1
try_change 'rm export.sh' 0
try_change 'cp new.sh next.sh; mv next.sh export.sh' 0
try_change true 0 '1 hour'
