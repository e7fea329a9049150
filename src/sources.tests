// What a sourced file counts as, once it has been found.
import system { FakeDisk }
import ./fake_looks { id_of, look_of, marks_during, program, said_of }
import ./fake_proc { add_launch, write_file }
import ./target { Dialect, Target }
import ./tracker { Tracker }

with Fs, Disk, FileInfo, FileControl = FakeDisk.new()

// The files are /a, /b and so on.
fn tracker_with(script: Str, files: [Text], dialect: Dialect = :bash) -> Tracker {
  for at, text in files { write_file("/{Char(u8('a' + at))}", text) }
  launch = add_launch(dialect, "/job.sh")
  Tracker.new(Target { shell: id_of(1), name: "job.sh", text: script, launch })
}

// What --follow would say of the command.
fn answer(script: Str, files: [Text], command: Str, dialect: Dialect = :bash) -> Text {
  var tracker = tracker_with(script, files, dialect)
  said_of(edit tracker, command).replace(": {command}", "")
}

// The mark of each line of each file while the command runs, with a dot for none.
fn marked(script: Str, files: [Text], command: Str) -> Text {
  var tracker = tracker_with(script, files)
  activities = tracker.observe(look_of([program([10], command)]))
  marks = marks_during(tracker, activities)
  tracker.outline.sources.files
    .map(file => {
      own = marks[file.first_line - 1..][..file.line_count]
      own.map(line => line.mark.sign.replace(" ", ".")).join(" ")
    })
    .join(" | ")
}

test "a return leaves only the file, and other jumps go on outside it" {
  expect marked(". /a\nb", ["a\nreturn\nc"], "a") == "-> + | => + ."
  expect marked("f() \{\n. /a\nb\n}\nf", ["a\nreturn\nc"], "a") == ". -> + . -> | => + ."
  expect marked(". /a\nb", ["a\nexit\nc"], "a") == "-> . | => + ."
  expect marked("for x; do\n. /a\nb\ndone\nd", ["a\nbreak\nc"], "a") == ". -> . . + | => + ."
}

test "a definition replaces another only if it's sure to run" {
  expect marked("f() (a)\n. /a\nb; f", ["f() (c)"], "b") == ". . => | +"
  expect marked("f() (a)\nx && . /a\nb; f", ["f() (c)"], "b") == "+ . => | +"
  expect marked("f() (a)\n. /a\nb; f", ["x && return; f() (c)"], "b") == "+ . => | +"
}

test "a file's traps and here-documents count" {
  expect marked(". /a\nb\ntidy() (c)", ["trap tidy EXIT"], "b") == ". => + | +"
  expect answer(": <<X\n$(a)\nX\n. /a", [": <<X\n$(b)\nX"], "b") == "At a:2 (called from 4)"
}

test "a file that sources itself is like a recursive call" {
  files: List<Text> = ["[ $A ] && return\nA=1\n. /b", ". /a\nrender"]
  expect answer(". /a\nb", files, "render") == "At b:2 (called from a:3, from 1)"
  expect marked(". /a\nb", files, "render") == "-> + | ~ ~ -> | ~ =>"
}

test "a function is only guessed to be handed on while some file is unread" {
  script = ". /a\nf() (a)\nb; log f"
  expect marked(script, [""], "b") == ". . => | ."
  expect marked(script + "; . /gone", [""], "b") == ". + => | ."
  expect marked(script + "; load() (. $1)", [""], "b") == ". . => | ."
  expect marked(script + "; exit; . $1", [""], "b") == ". . => | ."
  expect marked(script, ["if"], "b") == ". + => | ."
}

test "so it is past a call that's too deep to follow, which may source one" {
  var calls = "g0() (. $1); "
  for i in 1..=400 { calls += "g{i}() (g{i - 1}); " }
  expect marked("{calls}g400\nf() (a)\nb; log f", [], "b") == ". + =>"
}

test "bash gives a file the words after it, and dash doesn't" {
  script = `f() { . /a "$2"; zip "$1"; }; for p in 7 8; do f "$p" x"$p"; done`
  at = "At a:1 (called from 1, from 1); likely item"
  expect answer(script, [`render "$1"`], "render x8", :bash) == "{at} 2 of 2: 8"
  expect answer(script, [`render "$1"`], "render 8", :dash) == "{at} 2 of 2: 8"
  expect answer(script, [""], "zip 8", each(:bash, :dash)).ends_with("2 of 2: 8")
}

test "an assignment before the dot holds in the file" {
  script = `for p in 7 8; do v=x$p . /a; done`
  expect answer(script, [`render "$v"`], "render x8").ends_with("2 of 2: 8")
}

test "dash has no `source`" {
  expect answer("source /a", ["a"], "a", :bash) == "At a:1 (called from 1)"
  expect answer("source /a", ["a"], "a", :dash) == "Perhaps at line 1"
}

test "what a later file says of globs holds for the whole script" {
  expect answer("a x* y\n. /a", ["shopt -s nullglob"], "a y") == "At line 1"
}

test "files that multiply leave the outline small" {
  files = List.filled_by(25, at => ". /{Char(u8('b' + at))}; ".repeat(9) + "#".repeat(900))
  expect tracker_with(". /a", files + [""]).outline.steps.size < 100_000
}
