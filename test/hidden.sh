#!/bin/sh
# Programs that come from text which isn't in the script.
set -e
. "$(dirname "$0")/helpers.sh"

expect_running() {
  grep -q "^=[>?] $1 " out || { echo "line $1 isn't marked as running in:"; cat out; exit 1; }
}

echo 'hold sourced; run() { eval "hold library"; }' > library
cat > export.sh <<'END'
. ${unread-./library}
eval 'hold evaluated'
run
sync
END

for shell in bash dash; do
  start_job $shell export.sh
  for line in 1 2 3; do
    [ $line = 1 ] || next_hold
    expect_exit 0 $job --watch 0s
    expect_running $line
  done
done

# If bash started a program itself, its position is exact, whatever the script has sourced.
printf '. ${unread-./empty}\n"$tool" 1\nlaunch\nsync\n' > export.sh
printf '#!/bin/sh\nexec hold launched\n' > bin/launch
chmod +x bin/launch
: > empty
start_job bash export.sh
expect_exit 0 $job --watch 0s
expect_text 'Perhaps at line 3: '
