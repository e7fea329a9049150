import system { FakeDisk }
import ./fake_looks { look_of, program, progress_after, shell, tracker_of }
import ./processes { ShellState }

with Fs, Disk, FileInfo, FileControl = FakeDisk.new()

expect duration_text(59s) == "59s"
expect duration_text(61s) == "1m01s"
expect duration_text(27h + 5m) == "27h05m"

// Mostly whole commands, so that many scripts get past the parser.
const fragments: List<Text> = [
  "a ",
  "a $x ",
  `"$@" `,
  `é$x-é"$y" `,
  "[é",
  "]",
  `{`,
  "}",
  "~",
  "*",
  "\n",
  "\n",
  "\\\n",
  "; ",
  " | ",
  " & ",
  " && ",
  "\nf() (a $1; f; return)\n",
  "\nf $x\n",
  "\ntrap 'a\nf' EXIT\n",
  "\nexit\n",
  "\nfor x in é* \{1..3} $(seq 2); do a é$x; break 2; done\n",
  "\nwhile read -u 3 x; do a $x; done 3<é\n",
  "$(a)",
  "`a`",
  "<(a)",
  " >é$x ",
  " <<E\n$(a)\nE\n",
  "\nexec >é\n",
  "\neval a\n",
  "\neval ",
  "\neval 'f $x\na'\n",
  "\n. a\n",
  "\na f $x\n",
  "\nshift\n",
  "x=$x ",
  "\nnice -n ",
  "(",
  ")",
  "'",
  "\u{1b}[2J",
  "\r",
  "\t",
  "\0",
  "#",
]

test "no script or command line crashes the tool, or gets a control code printed" (
  choices: List<u8>,
  argument: Text,
  state: ShellState,
  context: u8?,
) {
  var tracker = tracker_of(choices.map(choice => fragments[Int(choice) % fragments.size]).join(""))
  looks = [
    look_of([program([2], "a é2 {argument}")]),
    look_of([program([3, 4], "a {argument}"), shell([3]), shell([5], state)], state),
    look_of([], state),
  ]
  for look in looks {
    progress = progress_after(edit tracker, look)
    text = full(tracker.target, tracker.outline, progress, context.map(lines => Size(lines))).text
      + stamped(tracker.target, 1h, brief(tracker.outline, progress)).text
    expect text.chars.all(c => c == '\n' or not c.is_unsafe_to_print())
  }
}
