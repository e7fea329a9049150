#!/bin/sh
# Scripts that keep their work in the files that they source.
set -e
. "$(dirname "$0")/helpers.sh"

hold_as render dwg2pdf stamp mailout backup upload
top=$PWD

# Makes a fresh site/, whose job.sh has been through sed with these arguments.
make_site() {
  stop_job
  watched=
  cd "$top"
  rm -rf site
  mkdir -p site/lib
  cd site
  cat > lib/common.sh <<'END'
retry() {
  "$@" || "$@"
}
archive() { mv "$1" done/; }
export_plot() {
  dwg2pdf "plot$1.dwg"
  stamp "plot$1.pdf"
}
finish() { on_done; }
END
  sed -e '' "$@" > job.sh <<'END'
HERE=$(cd "$(dirname "$0")" && pwd)
. "$HERE/lib/common.sh"
render start
for p in 1 2 3; do
  export_plot "$p"
done
mailout done
END
  ln -s ../started ../released .
}

look() { expect_exit 0 ${watched:-$job} --watch 0s "$@"; }

expect_none() {
  ! grep -q -- "$1" out || { echo "expected nothing like '$1', but got:"; cat out; exit 1; }
}

# Checks the listing's headings, and the mark and number of each of its lines.
expect_listing() {
  kept='/^[a-z].*:$/p; s/^\(..\) \([0-9]\)\( .*\)\?$/\1\2/p; /^  \.\.\.$/p'
  listing=$(sed -n "/^\$/,\$ { $kept; }" out | tr -d ' ' | xargs)
  [ "$listing" = "$1" ] || { echo "expected the listing '$1', but got:"; cat out; exit 1; }
}

expect_second_plot() {
  expect_at "At lib/common.sh:6 (called from $1)" 'dwg2pdf plot2.dwg'
  expect_line '  loop at line 4, likely item 2 of 3: 2'
}

expect_plots_followed() {
  look
  expect_at 'At line 3' 'render start'
  expect_none 'Note\|less likely'
  expect_listing '1 2 =>3 +4 +5 6 +7 lib/common.sh: 1 2 3 4 5 +6 +7 8 9'
  look --context 0
  expect_listing '... =>3 ...'
  skip 3
  look
  expect_second_plot 5
  expect_listing '1 2 3 ~4 ->5 6 +7 lib/common.sh: 1 2 3 4 5 =>6 +7 8 9'
  look --context 0
  expect_listing '... ->5 ... lib/common.sh: ... =>6 ...'
  skip 4
  look
  expect_listing '1 2 3 4 5 6 =>7'
}

expect_unread() {
  look
  expect_at 'Perhaps at line \(.* \)\?5\( .*\)\?' 'dwg2pdf plot1.dwg'
  last=$(sed '/^$/,$d' out | tail -n 1)
  [ "$last" = "Note: the file sourced at line 2 wasn't read, since $1." ] || { cat out; exit 1; }
}

start_from_above() {
  echo LIB=lib > site.conf
  cd ..
  if [ "$1" = named ]; then
    TOOLS=$top/site start_job $shell site/job.sh
  else
    # bash runs a script that has no #! line in a fork.
    chmod +x site/job.sh
    start_job $shell -c 'TOOLS=$PWD/site site/job.sh & echo $! > pid; wait'
    until [ -s pid ]; do sleep 0.01; done
    watched=$(cat pid)
    rm pid
  fi
}

for shell in bash dash; do
  make_site
  start_job $shell job.sh
  expect_plots_followed

  for way in named run; do
    make_site
    start_from_above $way
    expect_plots_followed
    make_site -e '1c cd "$(dirname "$0")"' -e '2c . ./lib/common.sh; cd /'
    start_from_above $way
    expect_plots_followed
    make_site -e '1c . "${0%/*}/site.conf"' -e '2c . "$TOOLS/$LIB/common.sh"'
    start_from_above $way
    expect_plots_followed
  done

  make_site -e '2s/$/; logged() { retry "$@"; }/' -e '5c logged export_plot "$p"'
  start_job $shell job.sh
  skip 3
  look
  expect_second_plot 'lib/common.sh:2, from 2, from 5'

  make_site -e '3c on_done() { upload all.pdf; }' -e '7c finish'
  start_job $shell job.sh
  look
  expect_text ' + 3  on_done'
  skip 6
  look
  expect_at 'At line 3 (called from lib/common.sh:9, from 7)' 'upload all.pdf'

  make_site
  mkdir inbox done
  touch inbox/1.dwg inbox/2.dwg inbox/3.dwg inbox/4.dwg
  echo '. ./lib/common.sh' > job.sh
  echo 'for f in inbox/*.dwg; do dwg2pdf "$f"; archive "$f"; done' >> job.sh
  start_job $shell job.sh
  skip 1
  look
  expect_line '  loop at line 2, likely item: inbox/2.dwg (2 more after it)'

  make_site -e '1c . ./steps.sh' -e '2,6d'
  printf '%s\n' 'for s in a b; do' 'render "$s"' done 'stamp x' 'stamp x' return > steps.sh
  echo 'backup never' >> steps.sh
  start_job $shell job.sh
  skip 1
  look
  expect_at 'At steps.sh:2 (called from 1)' 'render b'
  expect_line '  loop at steps.sh:1, likely item 2 of 2: b'
  expect_listing '->1 +2 steps.sh: ~1 =>2 3 +4 +5 +6 7'
  for _ in 1 2; do
    skip 1
    look
    expect_at 'At steps.sh:4 or steps.sh:5' 'stamp x'
    expect_listing '->1 +2 steps.sh: 1 2 3 =?4 =?5 +6 7'
  done

  # dash keeps a sourced file open, just as it does an input that it has set aside.
  make_site -e '1c list=plots.txt; . ./steps.sh' -e '2,6d'
  printf '%s\n' 'while read -r p; do' 'render "$p" < /dev/null' 'done < "$list"' > steps.sh
  seq 7 9 > plots.txt
  start_job $shell job.sh
  skip 1
  look
  expect_line '  loop at steps.sh:1, likely item 2 of 3: 8'

  make_site -e '2c . "$(cat which.txt)"'
  echo ./lib/common.sh > which.txt
  start_job $shell job.sh
  skip 1
  expect_unread "its path can't be worked out"

  make_site
  start_job $shell job.sh
  sleep 1.2
  echo '# a comment' >> lib/common.sh
  skip 1
  expect_unread 'it has changed since the script started'
  rm lib/common.sh
  expect_unread "it can't be opened"

  make_site -e '3a . ./feed' -e '3!d'
  mkfifo feed
  timeout 60 sh -c 'exec > feed; touch opened; echo upload fed' &
  start_job $shell job.sh
  timeout 10 "$PROGRAM" $job > out
  expect_line "Note: the file sourced at line 2 wasn't read, since it isn't a regular file."
  sleep 0.2
  [ ! -e opened ] || { echo 'the writer was let go'; exit 1; }
  skip 1
  look
  expect_text 'upload fed (pid'

  make_site
  start_job $shell job.sh
  skip 3
  mkfifo lines
  timeout 60 "$PROGRAM" $job --follow > lines &
  exec 3< lines
  read -r line <&3
  echo "$line" > out
  expect_line '\[[0-9]*s] At lib/common.sh:6 (called from 5): .*'
  expect_line '.*dwg2pdf plot2.dwg; likely item 2 of 3: 2'
  echo '# a comment' >> lib/common.sh
  read -r line <&3
  rm lib/common.sh
  skip 4
  release
  { echo "$line"; cat <&3; } > out
  [ "$(grep -c Note out)" = 1 ] || { cat out; exit 1; }
  expect_text "] Note: the file sourced at line 2 wasn't read, since it has changed"
  expect_none 'common.sh:'

  make_site -e '1c . ./a.sh' -e '2,6d'
  printf '%s\n' '[ -n "$A" ] && return' A=1 '. ./b.sh' > a.sh
  printf '%s\n' '. ./a.sh' 'render deep' > b.sh
  start_job $shell job.sh
  look
  expect_at 'At b.sh:2 (called from a.sh:3, from 1)' 'render deep'
  expect_listing '->1 +2 a.sh: ~1 ~2 ->3 b.sh: ?~1 =>2'
done
