#!/bin/sh
# What another script runs isn't taken for this one's own command.
set -e
. "$(dirname "$0")/helpers.sh"

# bash runs a script that has no #! line in a copy of itself.
for first_line in '' '#!/bin/sh' '#!/bin/bash'; do
  printf '%s\nhold "$1"; true\n' "$first_line" > inner
  chmod +x inner
  for shell in bash dash; do
    for call in './inner $p' '(./inner $p; :)' 'x=$(./inner $p)' './inner $p | :' 'sh inner $p'; do
      printf 'for p in 1 2; do\n  %s\n  sync\n  hold "$p"\ndone\n' "$call" > export.sh
      start_job $shell export.sh
      expect_exit 0 $job --watch 0s
      expect_text "=> 2    $call"
      expect_text '+ 3    sync'
    done
  done
done
