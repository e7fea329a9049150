import file_details
import io
import system { FakeDisk }
import ./parser

with Fs, Disk, FileInfo, FileControl = FakeDisk.new()

fn list(words: Str, sample: Text? = none) -> Text? {
  io.make_folders("/proc/100")
  for name in ["semi", "villa"] { io.make_folders("/job/plots/{name}") }
  if not io.exists("/job/plots.txt") {
    file_details.make_symlink("/job", "/proc/100/cwd")
    file_details.make_symlink("/", "/proc/100/root")
    for name in ["2.dwg", "1.dwg", ".0.dwg", "1.pdf"] { io.save("/job/plots/{name}", "") }
    io.save("/job/plots.txt", "7 8\n9\n")
  }

  command = parser.parse("for x in {words}; do :; done").statements[0].commands[0]
  :repeat(repeat) = command.form else panic("not a loop")
  :items(_, parsed) = repeat.header else panic("not a list")
  list_of(parsed, Surroundings { pid: 100, arguments: ["north", "south"], sample })?.join("|")
}

test "words, braces and the script's arguments" {
  expect list(`a "b c" "$@"`) == "a|b c|north|south"
  expect list(`plot-{08..10}.dwg {a,"b c"}x {9..1..4}`)
    == "plot-08.dwg|plot-09.dwg|plot-10.dwg|ax|b cx|9|5|1"
}

test "globs" {
  expect list("plots/*.dwg") == "plots/1.dwg|plots/2.dwg"
  expect list("/job/pl*/*/") == "/job/plots/semi/|/job/plots/villa/"
  expect list(`"$folder"/*.dwg`, sample: "/job/plots/2.dwg") == "/job/plots/1.dwg|/job/plots/2.dwg"
}

test "seq and cat" {
  expect list("$(seq 3) `seq -w 8 2 10`") == "1|2|3|08|10"
  expect list("$(cat plots.txt) $(<plots.txt)") == "7|8|9|7|8|9"
}

test "ranges of letters, several ranges, and quoted operands" {
  expect list(`{c..a} {1..2}{a,b}-{1..1}`) == "c|b|a|1a-1|1b-1|2a-1|2b-1"
  expect list(`$(cat "plots.txt") $(seq '2')`) == "7|8|9|1|2"
}

test "a list that only the shell knows isn't guessed" {
  unknown: List<Text> = [
    "a $plots",
    "$(ls)",
    "$(seq $n)",
    "$(seq 1 0 5)",
    "$(cat plots)",
    "$(cat missing)",
    `"$a"/*`,
    `{1..9223372036854775807}`,
    `{-9223372036854775808..9223372036854775807}`,
  ]
  for words in unknown { expect list(words) is none }
}
