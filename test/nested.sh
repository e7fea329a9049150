#!/bin/sh
# What another script runs isn't taken for this one's own command.
set -e
. "$(dirname "$0")/helpers.sh"

# bash runs a script that has no #! line in a copy of itself.
echo 'hold "$1"; true' > inner
chmod +x inner
printf 'for p in 1 2; do\n  ./inner $p\n  sync\n  hold "$p"\ndone\n' > export.sh
start_job bash export.sh
expect_exit 0 $job --watch 0s
expect_text '=> 2    ./inner $p'
expect_text ' + 3    sync'
