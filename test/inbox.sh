#!/bin/sh
# Loops that move their files away.
set -e
. "$(dirname "$0")/helpers.sh"

# Runs the script on a full inbox, and checks what's said of the item in each round.
expect_rounds() {
  stop_job
  rm -rf inbox done
  mkdir inbox done
  touch inbox/1.dwg inbox/2.dwg inbox/3.dwg inbox/4.dwg
  printf '%s\n' "$1" > export.sh
  shift
  for item; do
    if [ -z "$job" ]; then start_job $shell export.sh; else next_hold; fi
    expect_exit 0 $job
    expect_line "  loop at line 1, likely $item"
    expect_line "=> 1  .*   <- likely $item"
  done
}

for shell in bash dash; do
  for script in \
    'for f in inbox/*.dwg; do hold "$f"; mv "$f" done/; done' \
    'drop() { rm -f -- "$1"; }; for f in inbox/*.dwg; do hold "$f"; drop "$f"; done'
  do
    expect_rounds "$script" \
      'item: inbox/1.dwg (3 more after it)' 'item: inbox/2.dwg (2 more after it)' \
      'item: inbox/3.dwg (1 more after it)' 'item: inbox/4.dwg (0 more after it)'
  done

  expect_rounds 'for f in inbox/*.dwg; do hold "$f"; rm -f "$f.tmp"; touch new; mv new "$f"; done' \
    'item 1 of 4: inbox/1.dwg' 'item 2 of 4: inbox/2.dwg'
  expect_rounds 'for f in inbox/1.dwg inbox/2.dwg; do hold "$f"; mv "$f" done/; done' \
    'item 1 of 2: inbox/1.dwg' 'item 2 of 2: inbox/2.dwg'
  expect_rounds 'for f in inbox/*.dwg; do mv "$f" done/; hold "$f"; done' \
    'item: inbox/1.dwg' 'item: inbox/2.dwg'
done
