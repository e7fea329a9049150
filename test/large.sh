#!/bin/sh
# Far larger scripts, lists and families of processes than anyone is likely to have.
set -e
. "$(dirname "$0")/helpers.sh"

for shell in bash dash; do
  # 50,000 lines, of which 200 are the same command.
  awk 'BEGIN {
    for (i = 1; i <= 50000; i++) {
      if (i == 30000) print "hold middle"
      else if (i % 250 == 1) print "[ -z \"$x\" ] || hold middle"
      else print "[ -z \"$x\" ] || render --plot " i " \"$x/" i ".dwg\" > logs/" i
    }
  }' > long.sh
  start_job $shell long.sh
  expect_exit 0 $job --watch 0s
  expect_text '30000  hold middle'
  grep -q '^=[>?] 30000' out
  grep -q '^   29001' out
  grep -q '^ + 50000' out
  timeout 30 "$PROGRAM" $job --until 29001 > out
  expect_text '30000  hold middle'

  seq 1000000 > list
  cat > wide.sh <<'END'
for i in $(seq 300); do
  sleep 600 "$i" &
done
while read -r n; do
  [ "$n" != 1000 ] || hold
done < list
END
  start_job $shell wide.sh
  expect_exit 0 $job --watch 1m
  [ "$(grep -c '^In the background at line 2: sleep' out)" = 300 ]
  expect_text 'likely item 300 of 300: 300'
  expect_text 'likely item 1000 of 1000000: 1000'
  timeout 30 "$PROGRAM" $job --until 4 > out
  expect_text 'likely item 1000 of 1000000: 1000'

  # A million items, and 50,000 arguments that could each be one.
  cat > items.sh <<'END'
many=$(seq 50000) day=2027-11-08
for n in $(seq 1000000); do
  [ "$n" = 777 ] || continue
  hold draw $many $n $more > "$n-$day.log"
  hold > "$n-$day.log"
  break
done
echo Z | while read -r n; do
  hold zip $many $n $more -- $(seq 9999 | tr 0-9 a-j) $n $more
done
END
  start_job $shell items.sh
  for _ in 1 2; do
    expect_exit 0 $job --watch 0s
    expect_text 'likely item 777 of 1000000: 777'
    next_hold
  done
  timeout 30 "$PROGRAM" $job --watch 0s > out
  expect_text 'At line 9: '
  [ "$(grep -c 'likely item' out)" = 0 ]

  # A million items behind a name that's built in 64 ways, beside text that's too much to follow.
  awk 'BEGIN {
    print "out=out/2027-11-15\nfor n in $(seq 777 1000776); do\npdf=$out/plot$n.pdf v0=$n"
    for (i = 1; i <= 6; i++) print "[ -z \"$x\" ] || pdf=$pdf-" i
    for (i = 1; i <= 5000; i++) print "[ -z \"$x\" ] || v" i "=$v" i - 1 "$v" i - 1
    print "hold \"$pdf\" \"$v5000\"\ndone"
  }' > names.sh
  start_job $shell names.sh
  timeout 30 "$PROGRAM" $job --watch 0s > out
  expect_text 'likely item 1 of 1000000: 777'

  { printf 'hold installer\nexit\n'; head -c 20000000 /dev/zero | tr '\0' '\377'; } > packed.sh
  printf '\0' >> packed.sh
  start_job $shell packed.sh
  expect_exit 0 $job
  expect_text '=> 1  hold installer'
  expect_text "(the rest isn't text)"
done

# A loop with 10,000 commands that could turn out to remove its item, of which only the last does.
mkdir inbox
(cd inbox; seq 100000 199999 | xargs touch)
awk 'BEGIN {
  print "out=out\nfor f in inbox/*; do\nhold \"$f\"; v0=$f"
  for (i = 1; i <= 5000; i++) print "v" i "=$v" i - 1 "; $tool \"$v" i "\"; rm -f \"$out/" i "\""
  print "mv \"$v5000\" done/\ndone"
}' > inbox.sh
start_job dash inbox.sh
timeout 30 "$PROGRAM" $job --watch 0s > out
expect_text 'likely item: inbox/100000 (99999 more after it)'

# 10,000 calls by a helper and by eval.
echo 'retry() { "$@"; }' > common.sh
awk 'BEGIN {
  print ". ${unread-./common.sh}\nf() { [ $1 != 9999 ] || hold $1; }"
  for (i = 1; i <= 10000; i += 2) print "retry f " i "\neval f " i + 1
}' > handed.sh
start_job bash handed.sh
timeout 10 "$PROGRAM" $job --watch 0s > out
expect_text 'At line 2 (called from 10001): '

# A sourced file of 50,000 lines, and 5,000 files that each have a function.
seq 50000 | sed 's/.*/hold plot&.dwg/' > a.sh
mkdir parts
for i in $(seq 5000); do echo "f$i() { hold $i; }" > parts/$i; done
printf '. ./a.sh\nmailout done\n' > sourcing.sh
{ seq 5000 | sed 's,^,. parts/,'; echo f4999; } > parts.sh
for shell in bash dash; do
  start_job $shell sourcing.sh
  timeout 5 "$PROGRAM" $job > out
  expect_line 'At a.sh:1 (called from 1): .*hold plot1.dwg (.*'
  start_job $shell parts.sh
  timeout 10 "$PROGRAM" $job > out
  expect_text 'At parts/4999:1 (called from 5001): '
  timeout 30 "$PROGRAM" $job --until parts/4999:1 > out
  expect_text 'At parts/4999:1 (called from 5001): '
done

# 20 files that all source each other.
for i in $(seq 20); do
  echo "[ -z \"\$done$i\" ] || return; done$i=1" > parts/$i
  seq 20 | sed 's,.*,. "$HERE/parts/&",' >> parts/$i
done
printf '%s\n' 'HERE=$(cd "$(dirname "$0")" && pwd)' '. "$HERE/parts/1"' 'hold last' : > mutual.sh
start_job bash mutual.sh
timeout 30 "$PROGRAM" $job --watch 0s > out
expect_text 'At line 3: '
[ "$(grep -c '^Note' out)" = 0 ]

# 3,000 functions, each of which may call any other.
awk 'BEGIN {
  for (i = 1; i <= 3000; i++) print "f" i "() { $tool; hold " i "; }"
  print "\"$1\""
}' > calls.sh
start_job bash calls.sh f7
timeout 10 "$PROGRAM" $job --watch 0s > out
expect_text 'At line 7 (called from 3001): '
