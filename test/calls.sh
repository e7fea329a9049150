#!/bin/sh
# Functions that are called by text which isn't among the script's own commands.
set -e
. "$(dirname "$0")/helpers.sh"

hold_as render dwg2pdf stamp mailout backup upload
echo 'retry() { "$@" || "$@"; }' > common.sh

# Starts the export with these for its lines 1 and 8, and looks at it.
start_export() {
  cat > export.sh <<END
$1
export_plot() {
  dwg2pdf "plot\$1.dwg"
  stamp "plot\$1.pdf"
}
render start
for p in 1 2 3; do
  $2
done
mailout done
END
  start_job $shell export.sh
  expect_exit 0 $job --watch 0s
}

expect_function_followed() {
  expect_text ' +  3  '
  expect_text ' +  4  '
  skip 3
  expect_exit 0 $job --watch 0s
  expect_line 'At line 3 (called from 8): .*dwg2pdf plot2.dwg (.*'
  expect_line '  loop at line 7, likely item 2 of 3: 2'
  for mark in '=>  3' '->  8' '~  7' '+  4' '+ 10'; do expect_text "$mark  "; done
}

expect_function_unmarked() {
  expect_line '    3  .*'
  expect_line '    4  .*'
}

for shell in bash dash; do
  start_export '. ${unread-./common.sh}' 'retry export_plot "$p"'
  expect_function_followed

  start_export '# nothing is sourced' 'eval "export_plot $p"'
  expect_function_followed

  start_export '. ${unread-./common.sh}' 'echo export_plot'
  expect_function_unmarked
  start_export '# nothing is sourced' 'upload export_plot'
  expect_function_unmarked

  echo 'retry() { backup log; "$@" || "$@"; }' > backing.sh
  start_export '. ${unread-./backing.sh}' 'retry export_plot "$p"'
  next_hold
  expect_exit 0 $job --watch 0s
  expect_line 'Perhaps at line \(.* \)\?8[ :].*backup log (.*'

  cat > steps.sh <<'END'
step_pdf() { dwg2pdf; }
step_send() { mailout; }
unused() { stamp; }
render start
for s in pdf send; do eval "step_$s"; done
END
  start_job $shell steps.sh
  expect_exit 0 $job --watch 0s
  for mark in '+ 1' '+ 2' '  3'; do expect_line " $mark  .*"; done
done
