#!/bin/sh
# Looking at a job takes nothing out of a pipe that it reads its items from.
set -e
. "$(dirname "$0")/helpers.sh"

cat > listed.sh <<'END'
for plot in $(cat feed); do
  hold render "$plot"
done
END
cat > reading.sh <<'END'
while read -r plot; do
  hold render "$plot"
done < feed
END

for shell in bash dash; do
  for script in listed.sh reading.sh; do
    rm -f feed
    mkfifo feed
    timeout 60 sh -c 'echo 7 > feed' &
    start_job $shell $script

    exec 3<> feed
    printf '8\n9\n' >&3
    timeout 30 "$PROGRAM" $job > out 3>&-
    expect_text 'loop at line 1, likely item: 7'

    echo end >&3
    read -r next <&3
    [ "$next" = 8 ] || { echo "$shell $script: the pipe has lost its data"; exit 1; }
    exec 3>&-
  done
done
