// What the summary says of a loop's item, through the real main on a simulated machine.
import file_details
import io
import tasks
import server/scenarios { run_command, start_command }
import ./fake_proc { add_file, end_process }
import ./scenes { start, with_script }

const variables = `site=oakfield; today=2027-11-08; out=/srv/exports/2027; opts="--scale 50"; more=`

fn with_loop(text: Str, scene: fn()) { with_script("{variables}\n{text}\n", scene) }

// Its folders have numbers in them that are plots too.
fn with_export(text: Str, scene: fn()) {
  with_script(
    `today=2027-11-15; out=out/$today; dir=out/phase-2; P=(3 1 7 2)` + "\n{text}\n",
    scene,
  )
}

fn answer() -> Text {
  output = run_command("100 --watch 0s").stdout
  expect output.contains("At line 2")
  output.lines().filter_map(line => line.strip_prefix("  loop at line 2, ")).join("; ")
}

fn answer_to(command: Str) -> Text {
  start(command)
  answer()
}

test "a date after the item isn't taken for it" with scenarios {
  with_loop(`for plot in $(seq 40); do dwg2pdf "out/plot-$plot-$today.pdf"; done`, () => {
    for plot in 1..=40 {
      expect answer_to("dwg2pdf out/plot-{plot}-2027-11-08.pdf")
        == "likely item {plot} of 40: {plot}"
    }
  })
}

test "a script that may have been edited still has its items" with scenarios {
  with_loop(`for plot in 7 8; do dwg2pdf "$plot"; done`, () => {
    io.append_lines("/job/export.sh", "zip\n")
    expect answer_to("dwg2pdf 8") == "likely item 2 of 2: 8"
  })
}

test "every item that fits is named" with scenarios {
  with_loop(`for plot in {01..40}; do dwg2pdf "out/$site-$plot-$today.pdf"; done`, () => {
    expect answer_to("dwg2pdf out/oakfield-07-2027-11-08.pdf")
      == "likely item 7 or 11 of 40: 07 or 11"
    expect answer_to("dwg2pdf out/oakfield-11-2027-11-08.pdf") == "likely item 11 of 40: 11"
  })
}

test "the note beside the loop and --follow say the same as the summary" with scenarios {
  with_loop(`for plot in {01..40}; do dwg2pdf "out/$site-$plot-$today.pdf"; done`, () => {
    start("dwg2pdf out/oakfield-07-2027-11-08.pdf")
    expect run_command("100").stdout.contains("done   <- likely item 7 or 11 of 40: 07 or 11\n")

    tool = start_command("100 --follow")
    _ = tasks.sleep(1025ms)
    end_process(100)
    expect tool.wait_for_exit(1m) == 0
    expect tool.stdout().contains(".pdf; likely item 7 or 11 of 40: 07 or 11\n")
  })
}

test "an item has to fit every argument" with scenarios {
  text = `for plot in {01..40}; do dwg2pdf "plots/$plot.dwg" "out/$site-$plot-$today.pdf"; done`
  with_loop(text, () => {
    expect answer_to("dwg2pdf plots/07.dwg out/oakfield-07-2027-11-08.pdf")
      == "likely item 7 of 40: 07"
  })
}

test "a date in a redirection isn't taken for the item" with scenarios {
  with_loop(`for plot in {01..40}; do dwg2pdf > "$plot-$today.log"; done`, () => {
    start("dwg2pdf")
    add_file(200, 1, "02-2027-11-08.log", "")
    expect answer() == "likely item 2 of 40: 02"
  })
}

test "the line that was read is shown if it fits" with scenarios {
  with_loop(`while read -r plot; do dwg2pdf "out/$plot-$today.pdf"; done < plots.txt`, () => {
    lines = List.filled_by(12, i => "{(i + 1).zero_pad(2)}\n").join("")
    add_file(100, 0, "plots.txt", lines, offset: 6)
    expect answer_to("dwg2pdf out/02-2027-11-08.pdf") == "likely item 2 of 12: 02"
  })
}

test "without a list, a value is only shown if no other fits" with scenarios {
  (word, argument, expected) = each(
    ("out/$plot-$today.pdf", "out/12-2027-11-08.pdf", ""),
    ("$out/$plot.pdf", "/srv/exports/2027/12.pdf", "likely item: 12"),
  )
  with_loop("printf '12\\n14\\n' | while read -r plot; do dwg2pdf \"{word}\"; done", () => {
    expect answer_to("dwg2pdf {argument}") == expected
  })
}

test "an item can be any argument that other variables leave room for" with scenarios {
  with_loop(`for plot in $(seq 48 52); do stamp $opts "$plot" $more; done`, () => {
    expect answer_to("stamp --scale 50 48") == "likely item 1 or 3 of 5: 48 or 50"
  })
}

test "a name that's built in a variable shows each plot's own number" with scenarios {
  with_export(`for plot in $(seq 40); do pdf="$out/plot$plot.pdf"; dwg2pdf "$pdf"; done`, () => {
    for plot in 1..=40 {
      expect answer_to("dwg2pdf out/2027-11-15/plot{plot}.pdf")
        == "likely item {plot} of 40: {plot}"
    }
  })
}

test "a variable's text fits the items that it would in the command" with scenarios {
  (text, argument, expected) = each(
    ("out/$plot-$today.pdf", "out/7-2027-11-15.pdf", "7 of 40: 7"),
    (
      "$out-$plot-$today.pdf",
      "out/2027-11-15-7-2027-11-15.pdf",
      "7 or 11 or 15 of 40: 7 or 11 or 15",
    ),
  )
  with_export("for plot in $(seq 40); do pdf=\"{text}\"; stamp \"$pdf\"; done", () => {
    expect answer_to("stamp {argument}") == "likely item {expected}"
  })
}

test "text is followed through a call and a local into a redirection" with scenarios {
  function = `export_one() { local log="$1.log"; dwg2pdf > "$log"; }`
  with_export(function + `; for plot in $(seq 40); do export_one "$out/P$plot"; done`, () => {
    start("dwg2pdf")
    io.make_folders("/job/out/2027-11-15")
    add_file(200, 1, "out/2027-11-15/P7.log", "")
    expect answer() == "likely item 7 of 40: 7"
  })
}

test "an item fits if it fits the text of any arm" with scenarios {
  arms = `if [ "$plot" -lt 3 ]; then pdf="$out/show$plot.pdf"; else pdf="$out/plot$plot.pdf"; fi`
  with_export("for plot in $(seq 40); do {arms}; dwg2pdf \"$pdf\"; done", () => {
    expect answer_to("dwg2pdf out/2027-11-15/show2.pdf") == "likely item 2 of 40: 2"
    expect answer_to("dwg2pdf out/2027-11-15/plot7.pdf") == "likely item 7 of 40: 7"
  })
}

test "a name is only looked for where the text has what a command made" with scenarios {
  body = `n=$(basename "$f" .dwg); pdf="$dir/plot$n.pdf"; dwg2pdf "$pdf"`
  with_export("for f in plots/*.dwg; do {body}; done", () => {
    io.make_folders("/job/plots")
    for plot in 1..=5 { io.save("/job/plots/{plot}.dwg", "") }
    expect answer_to("dwg2pdf out/phase-2/plot4.pdf") == "likely item 4 of 5: plots/4.dwg"
  })
}

test "text is followed from a line that was read, or without a list" with scenarios {
  (header, input, expected) = each(
    ("while read -r plot", " < plots.txt", "likely item 7 of 12: 7"),
    (`for plot in "${P[@]}"`, "", "likely item: 7"),
  )
  with_export("{header}; do pdf=\"$out/plot$plot.pdf\"; dwg2pdf \"$pdf\"; done{input}", () => {
    add_file(100, 0, "plots.txt", List.filled_by(12, i => "{i + 1}\n").join(""), offset: 14)
    expect answer_to("dwg2pdf out/2027-11-15/plot7.pdf") == expected
  })
}

test "the shell's own folder isn't searched for an item's name" with scenarios {
  with_loop(`for plot in job a b; do log=$(echo $plot/$today.log); dwg2pdf > "$log"; done`, () => {
    start("dwg2pdf")
    io.make_folders("/job/b")
    add_file(200, 1, "b/2027-11-08.log", "")
    expect answer() == "likely item 3 of 3: b"
  })
}

// The file's position is at the end of its one line.
fn answer_at(line: Str, command: Str) -> Text {
  add_file(100, 0, "plots.txt", "{line}\n", offset: line.size + 1)
  answer_to(command)
}

test "a line that only contains the item doesn't fit" with scenarios {
  with_loop(`while read -r plot; do stamp "$plot"; done < plots.txt`, () => {
    expect answer_at("17", "stamp 7") == "likely item: 7"
    expect answer_at(" 7 ", "stamp 7") == "likely item 1 of 1:  7 "
  })
}

test "a line is split among its variables as IFS says" with scenarios {
  (reader, line) = each(
    ("while read -r", "7  semi"),
    ("while read", `7 se\mi`),
    ("while IFS=, read -r", "7,semi"),
    (`while IFS=$'\t' read -r`, "7\tsemi"),
    ("IFS=';'; while read -r", "7;semi"),
  )
  with_loop("{reader} plot kind; do stamp \"$kind\" \"$plot\"; done < plots.txt", () => {
    expect answer_at(line, "stamp semi 7") == "likely item 1 of 1: {line.replace("\t", "\u{fffd}")}"
    expect answer_at(line, "stamp 7 semi") == "likely item: semi 7"
  })
}

test "a line has to be named by a variable that was made from it" with scenarios {
  with_loop(`while read -r plot; do stamp "$(basename "$plot" .dwg)"; done < plots.txt`, () => {
    expect answer_at("plots/7.dwg", "stamp 7") == "likely item 1 of 1: plots/7.dwg"
    expect answer_at("plots/7.dwg", "stamp 17") == ""

    add_file(100, 0, "plots.txt", "7-b.dwg\n7.dwg\n", offset: 14)
    expect answer_to("stamp 7-b") == ""
  })
}

test "a glob in an unknown folder is still worked out from the arguments" with scenarios {
  (words, arguments) = each(
    (`"$plot-$today.pdf"`, "/job/plots/2.dwg-2027-11-08.pdf"),
    (`$opts "$plot" $more`, "--scale /job/plots/2.dwg /job/logo.png"),
  )
  with_loop("for plot in \"$folder\"/*.dwg; do stamp {words}; done", () => {
    io.make_folders("/job/plots")
    for name in ["1.dwg", "2.dwg"] { io.save("/job/plots/{name}", "") }
    expect answer_to("stamp {arguments}") == "likely item 2 of 2: /job/plots/2.dwg"
  })
}

test "a link to another item's file doesn't hide the true item" with scenarios {
  (command, arguments, expected) = each(
    (`dwg2pdf < "$plot.dwg"`, "", "likely item 3 or 7 of 9: 3 or 7"),
    (`dwg2pdf "$plot" < "$plot.dwg"`, "7", "likely item 7 of 9: 7"),
    (`dwg2pdf "$plot" < "$folder/$plot.dwg"`, "7", "likely item 7 of 9: 7"),
  )
  with_loop("for plot in $(seq 9); do {command}; done", () => {
    start("dwg2pdf {arguments}")
    add_file(200, 0, "3.dwg", "")
    file_details.make_symlink("3.dwg", "/job/7.dwg")
    expect answer() == expected
  })
}

test "an element that the item picks, or a sum with it, doesn't show the item" with scenarios {
  (body, command, expected) = each(
    (`render "plots/${P[$i]}.dwg"`, "render plots/3.dwg", ""),
    (`stamp --page $(($i + 1))`, "stamp --page 1", ""),
    (
      `page=$(($i + 1)); stamp --page "$page" "sheet$i.pdf"`,
      "stamp --page 1 sheet0.pdf",
      "likely item 1 of 4: 0",
    ),
  )
  with_export("for i in 0 1 2 3; do {body}; done", () => { expect answer_to(command) == expected })
}
