#!/bin/sh
# A script that's changed in place while it runs gets a note, and its position isn't trusted.
set -e
. "$(dirname "$0")/helpers.sh"

original() { printf 'hold first\nhold same\nhold same\n' > export.sh; }

# A copy that keeps its old time.
printf '# new\n# new\nhold first\n' > new.sh
touch -d '1 day ago' new.sh
original
start_job bash export.sh
sleep 1.5
cp -p new.sh export.sh
expect_exit 0 $job --watch 0s
expect_text 'edited since it started'
expect_text '=> 3  hold first'

# An edit while it's followed.
original
start_job bash export.sh
mkfifo lines
timeout 60 "$PROGRAM" $job --follow > lines &
exec 3< lines
read -r _ <&3
echo sync >> export.sh
timeout 10 head -n 1 <&3 > out || true
expect_text 'edited since it started'

# A time that's in the future is no edit.
original
touch -d '1 hour' export.sh
start_job bash export.sh
next_hold
expect_exit 0 $job --watch 0s
expect_text 'At line 2: '
