#!/bin/sh
# Where real shells are found to be, at each command of a drawing export.
set -e
. "$(dirname "$0")/helpers.sh"

mkdir plots logs
touch plots/01.dwg plots/02.dwg 'plots/03 corner.dwg'
printf 'north\nsouth\n' > sites.txt
printf 'ground\nfirst\nroof\n' > floors.txt
cat > export.sh <<'END'
touch ran-$$
draw() {
  name=$(basename "$1" .dwg)
  hold render "$name.pdf"
}
for plot in plots/*.dwg; do
  draw "$plot"
done
while read -r site; do
  while read -r floor; do
    hold stamp < /dev/null
  done < floors.txt
done < sites.txt
{
  hold upload > logs/first
  hold upload > logs/second
  echo done; } | cat
read -r _ < answer
hold mail &
wait
touch finished
END
mkfifo answer

for shell in bash dash; do
  start_job $shell export.sh
  next_hold
  next_hold
  expect_exit 0 $job
  expect_text "At line 4 (called from 7): "
  expect_text "loop at line 6, likely item 3 of 3: plots/03 corner.dwg"
  expect_text " + 21  touch finished"

  skip 5
  expect_exit 0 $job
  expect_text "At line 11: "
  expect_text "loop at line 9, likely item 2 of 2: south"
  expect_text "loop at line 10, likely item 2 of 3: first"

  # Looking didn't move the position in either list, so there's one more floor.
  next_hold
  expect_exit 0 $job
  expect_text "likely item 3 of 3: roof"

  next_hold
  next_hold
  expect_exit 0 $job
  expect_text "At line 16: "
  expect_text "less likely at line 15"
  expect_text "At line 17: cat"

  release
  exec 3> answer
  expect_exit 0 $job
  expect_text "At line 18: the shell is waiting to read or write"

  echo >&3
  exec 3>&-
  await_hold
  expect_exit 0 $job
  expect_text "In the background at line 19: "
  expect_text "At line 20: the shell is waiting for its jobs"

  # Only the job itself has run any of the script.
  [ "$(echo ran-*)" = "ran-$job" ]
  [ ! -e finished ]
  rm ran-*
done
