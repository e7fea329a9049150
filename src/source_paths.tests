import file_details
import io
import system { FakeDisk, FileTime }
import tasks
import ./fake_proc { add_launch, write_file }
import ./sources { Sources }
import ./target { Dialect }

with Fs, Disk, FileInfo, FileControl = FakeDisk.new()

// Each folder has an x, so a wrong path finds a wrong file.
const folders: List<Text> = ["", "/job", "/job/lib", "/job/a b", "/home", "/tools", "/tools/lib"]

fn launch_with(dialect: Dialect) -> Launch {
  for folder in folders { write_file("{folder}/x", "") }
  write_file("/job/conf", "LIB=lib")
  write_file("/job/lib/a", `. "${BASH_SOURCE[0]%/*}/x"`)
  write_file("/job/lib/b", `load() { . "$(dirname "$BASH_SOURCE")/x"; }`)
  write_file("/tools/t", "")
  file_details.make_symlink("/tools/lib", "/job/link") catch _ {}
  Launch {
    ..add_launch(dialect, "/job/job.sh"),
    name: "/job/job.sh",
    environment: Map.of_pairs([
      ("HOME", "/home"),
      ("TOOLS", "/tools"),
      ("EMPTY", ""),
      ("PATH", "/bin:/tools"),
    ]),
    start_folder: "/job",
    folder: "/job",
  }
}

// The files that are read, and then a question mark for each line whose path isn't worked out.
fn sourced_with(launch: Launch, script: Str) -> Text {
  outline = Outline.of(Sources.new(script, launch))
  names = outline.files[1..].map(index => outline.sources.files[index].name)
  reasons = outline.unread_sources.values()
    .map(reason => if reason is :unknown_path { "?" } else { "({reason.name})" })
  (names + reasons).join(" ")
}

fn sourced(script: Str) -> Text { sourced_with(launch_with(:bash), script) }

test "what a path can be made of" {
  expect sourced(`source -- '/job/a b'/x`) == "a b/x"
  expect sourced(`. ~/x; . "$TOOLS"/x; . ${TOOLS}/lib/x`) == "/home/x /tools/x /tools/lib/x"
  expect sourced(`. "${0%/*}/x"; . "$(dirname -- "$(dirname $0)")/x"`) == "x /x"
  expect sourced(". `dirname $0 2>/dev/null`/lib/x") == "lib/x"
  expect sourced(`a=~; export b=$a/x; . "$b"`) == "/home/x"
  expect sourced(`d='/job/a b'; e=$d; . "$e/x"`) == "a b/x"
  expect sourced(`. /job/conf; . "$TOOLS/$LIB/x"`) == "conf /tools/lib/x"
  expect sourced(`d=/job; f() { local d=$1; }; f a; . $d/x`) == "x"
  expect sourced(`f() { local d; d=/job; . $d/x; }; f; f`) == "x"
}

test "BASH_SOURCE names the file that it's written in, under bash" {
  expect sourced(`. "${BASH_SOURCE%/*}/x"`) == "x"
  expect sourced(". /job/lib/a") == "lib/a lib/x"
  expect sourced(". /job/lib/b; load") == "lib/b lib/x"
  expect sourced(`trap '. "${BASH_SOURCE%/*}/x"' EXIT`) == "?"
  expect sourced_with(launch_with(:dash), ". /job/lib/a") == "lib/a ?"
}

const unknown_paths: List<Text> = [
  `. "$1/x"`,
  `. "$UNSET/x"`,
  `. ${TOOLS:-/job}/x`,
  `. "$(readlink -f /job)/x"`,
  `. "$(dirname /job/x >&2)/x"`,
  `dirname() { echo /tools; }; . "$(dirname "$0")/x"`,
  `. /j*/x`,
  `. ~root/x`,
  `. ~"/x"`,
  `d='/job/a b'; . $d/x`,
  `IFS=o; . $TOOLS/x`,
  `d=/job; d=/tools; . $d/x`,
  `d=/job; . $d/x; d=/tools`,
  `d=/job; f() { read d; }; f; . $d/x`,
  `(d=/job); . $d/x`,
  `d=/job; f() { local d=$1; . $d/x; }; f a`,
  `f() { TOOLS=/job; local TOOLS; }; f; . $TOOLS/x`,
  `a || d=/job; . $d/x`,
  `a || TOOLS=/job; . $TOOLS/x`,
  `while a; do . $TOOLS/x; TOOLS=/job; done`,
  `while a; do . ~/x; HOME=/job; done`,
  `f() { . ~/x; HOME=/job; f; }; f`,
  `f() { a || f; . ~/x; HOME=/job; }; f`,
  `trap '. ~/x' INT; a; HOME=/job`,
  `trap '. ~/x' INT; trap 'HOME=/job' USR1`,
  `for TOOLS in /job; do . $TOOLS/x; done`,
  `: ${EMPTY:=/job}; . "$EMPTY/x"`,
  `BASH_ARGV0=/tools/a; . "${0%/*}/x"`,
  `.`,
]

test "any other path isn't worked out" {
  expect sourced(unknown_paths[each(0..unknown_paths.size)]) == "?"
}

test "an assignment that may not have run counts if there's no file without it" {
  expect sourced(`a || d=/job; . "$d/lib/x"`) == "lib/x"
}

test "variables that multiply or go on without end aren't followed" {
  var doubling = "v0=/\n", long = "v0=/job\n"
  for i in 1..=100 { doubling += "v{i}=$v{i - 1}$v{i - 1}\n" }
  for i in 1..=5000 { long += "v{i}=$v{i - 1}\n" }
  expect sourced(doubling + ". $v100/x") == "?"
  expect sourced(long + ". $v5000/x") == "?"
}

test "a relative path is from the folder that the shell is in by then" {
  expect sourced(". ./x; cd lib; . ./x; cd; . ./x") == "x lib/x /home/x"
  expect sourced(`cd "$(dirname "$0")/lib" || exit; . ../x; . "$PWD/x"`) == "x lib/x"
  expect sourced("(cd lib); cd lib | a; cd lib & . ./x") == "x"
  expect sourced("f() \{ command cd -- /tools; }; a && f && . lib/x") == "/tools/lib/x"
  expect sourced("while a; do cd /tools; . ./x; cd /; done") == "/tools/x"
  expect sourced("cd /tools; trap '. ./x' EXIT; a") == "/tools/x"
  expect sourced(`d=$(CDPATH= cd -- lib >/dev/null 2>&1 && pwd); cd /; . "$d/x"`) == "lib/x"
}

test "cd goes back out of a link, and the kernel doesn't" {
  expect sourced("cd link; . ../x") == "/tools/x"
  expect sourced("cd link; cd ..; . ./x") == "x"
  expect sourced("cd -P link; cd ..; . ./x") == "/tools/x"
  expect sourced(`. "$(dirname "$(cd link && pwd)")/x"`) == "x"
  expect sourced(`. "$(dirname "$(cd link && pwd -P)")/x"`) == "/tools/x"
}

const unknown_folders: List<Text> = [
  `cd "$1"`,
  "cd -",
  "cd gone",
  "a || cd lib",
  "pushd lib",
  "popd",
  "cd() \{ :; }; cd lib",
  "trap 'cd /' USR1",
  "for a; do cd ..; done",
  "f() \{ cd lib; a || f; }; f",
  "CDPATH=/tools; cd lib",
  "CDPATH=/tools cd lib",
  "set -eP; cd link; cd ..",
  `cd "$(cd lib || pwd)"`,
  `cd "$(cd lib; pwd)"`,
]

test "a relative path isn't worked out if the folder isn't" {
  expect sourced("{unknown_folders[each(0..unknown_folders.size)]}; . ./x") == "?"
  expect sourced("while a; do . ./x; cd lib; done") == "?"
  expect sourced_with(Launch { ..launch_with(:bash), start_folder: none }, ". ./x") == "?"
  expect sourced_with(launch_with(:dash), `. "$(cd lib &>/dev/null && pwd)/x"`) == "?"
}

test "a bare name is looked for on the PATH, and then by bash where it is" {
  expect sourced(". x; . conf") == "/tools/x conf"
  expect sourced_with(launch_with(:dash), ". x; . conf") == "/tools/x (absent)"
  expect sourced("PATH=lib:$PATH; . a; . t") == "lib/a lib/x /tools/t"
  expect sourced("PATH=~:$PATH; . x") == "/home/x"
  expect sourced("PATH=:$PATH; . x") == "x"
  expect sourced("{each("PATH=$1;", "PATH=/home", "shopt -u sourcepath;")} . x") == "?"
}

test "a file may have gone from a folder that's earlier on the PATH" {
  var launch = launch_with(:bash)
  launch.disk.settled = FileTime.of(Clock.now() + 1s)
  _ = tasks.sleep(1m)
  io.remove("/tools/x")
  expect sourced_with(launch, ". x") == "?"
  expect sourced_with(launch, ". gone") == "(missing)"
}

test "a bare script's name is its BASH_SOURCE only if it wasn't found on the PATH" {
  script = `. "$(dirname "$BASH_SOURCE")/x"`
  launch = Launch { ..launch_with(:bash), name: "job.sh" }
  expect sourced_with(launch, script) == "x"
  expect sourced_with(Launch { ..launch, start_folder: "/home" }, script) == "?"
}

const unseen_texts: List<Text> = [
  `eval "$(a)"`,
  `export $(a)`,
  `read "$1"`,
  `printf -v "d$1" a`,
  `declare -n r=d`,
  `command export d=/`,
  `d=/ :`,
]

test "text that isn't seen may set any variable" {
  unseen = unseen_texts[each(0..unseen_texts.size)]
  expect sourced(`d=${0%/*}; ` + unseen + "; . $d/x") == "?"
  expect sourced("{unseen}; . {each("$TOOLS/x", "x")}") == "?"
  expect sourced("({unseen}); . $TOOLS/x; {unseen}; d=/job; . $d/x; . ~/x") == "/tools/x x /home/x"
  expect sourced_with(Launch { ..launch_with(:bash), has_startup_file: true }, ". $TOOLS/x") == "?"
}

test "so may a file that isn't read, and its functions" {
  expect sourced(`d=${0%/*}` + "\n. $1\n. $d/x") == "? ?"
  expect sourced(". $1\nd=/job; a\n. $d/x") == "? ?"
  expect sourced("for a; do\n. $TOOLS/x\n. $1\ndone") == "? ?"
  expect sourced("d=/job; a; . $d/x\n. $1") == "x ?"
}

test "a file that was found is taken to leave the script's own folder alone" {
  expect sourced(`d=${0%/*}` + "; . /tools; a\n. $d/x") == "x (irregular)"
  expect sourced("d=/job; . /tools\n. $d/x") == "(irregular) ?"
  expect sourced("d=/job; . /gone\n. $d/x") == "x (absent)"
}

test "unseen text may have changed folder, unless the shell is still there" {
  script = "{each(`eval "$1"`, `try() { "$@"; }; try cd /`)}; . ./x"
  expect sourced(script) == "x"
  expect sourced(script + "; cd /job") == "?"
  expect sourced_with(Launch { ..launch_with(:bash), folder: "/" }, script) == "?"
}

test "a variable that's only known as it is now mustn't be set anywhere" {
  launch = Launch { ..launch_with(:bash), is_environment_late: true }
  expect sourced_with(launch, ". $TOOLS/x") == "/tools/x"
  expect sourced_with(launch, ". $TOOLS/x; TOOLS=/tools a") == "?"
  expect sourced_with(launch, ". x; read PATH") == "?"
}

expect ["", "a", "a/", "/", "/a", "//a//", "a//b/", "/a/b"].map(path => "{folder_part(path)}")
  == [".", ".", ".", "/", "/", "/", "a", "/a"]
