import system { FakeDisk }
import ./fake_looks { look_of, program, shell, tracker_of }
import ./fake_proc { add_launch, write_file }
import ./processes { Look }
import ./prospects { prospects_of }

// The lines that keep the named one running.
fn lines_under(outline: Outline, name: Str) -> List<Int> {
  goal = Goal.of(outline, name) else return []
  Set.of(goal.steps.map(step => outline.steps[step].line)).keys().sorted()
}

fn outline_of(lines: [Text]) -> Outline { Outline.new(lines.join("\n")) }

test "a loop's first line and a call stand for all that's inside them" {
  outline = outline_of(["f() (a", "b)", "for x; do", "c", "f \\", "-v", "done", "(d", "e)"])
  expect lines_under(outline, "1") == [1]
  expect lines_under(outline, "3") == [1, 2, 3, 4, 5]
  expect lines_under(outline, "4") == [4]
  expect lines_under(outline, each("5", "6")) == [1, 2, 5]
  expect lines_under(outline, "8") == [8]
  expect lines_under(outline_of(["while", "a", "do b; done"]), "1") == [2, 3]
}

test "a line that can never run is no goal" {
  outline = outline_of(["f() (a)", "# note", "for x; do", "", "b", "done", "exit", "c"])
  expect Goal.of(outline, each("0", "1", "2", "4", "6", "8", "9")) is none
  expect Goal.of(outline, each("", "five", "+5", "5 ", ":5", "5:", "9".repeat(30))) is none
  expect Goal.of(outline, "5") is not none
}

test "a sourced line is named by its file" with Fs, Disk, FileInfo, FileControl = FakeDisk.new() {
  write_file("/job/lib/a:b.sh", "f() (a)\nb\n")
  write_file("/etc/c.sh", "c\n")
  launch = add_launch(:dash, "/job/job.sh")
  outline = Outline.new(". /job/lib/a:b.sh\n. /etc/c.sh\nf\n", launch)
  expect lines_under(outline, "1") == [1, 5]
  expect lines_under(outline, "lib/a:b.sh:1") == [4]
  expect lines_under(outline, "/etc/c.sh:1") == [6]

  // A number never strays into the next file.
  expect Goal.of(outline, each("4", "lib/a:b.sh:3", "/etc/c.sh:0", "c.sh:1", "job.sh:1")) is none
}

// The lines that the script has got as far as, at the last of the looks.
fn reached(lines: [Text], looks: [Look]) -> List<Int> {
  var tracker = tracker_of(lines.join("\n")), prospects = List<Prospect>()
  for look in looks {
    activities = tracker.observe(look)
    prospects = prospects_of(tracker, activities)
  }

  List.filled_by(lines.size, at => Int(at + 1)).filter(line => {
    Goal.of(tracker.outline, "{line}") is some(goal) and goal.is_reached(tracker.outline, prospects)
  })
}

// A look at each of the commands in turn.
fn during(commands: [Text]) -> List<Look> {
  List.filled_by(commands.size, at => look_of([program([10 + at], commands[at])]))
}

test "a line is reached once it's running, or can't run any more" {
  lines: List<Text> = ["a", "if b; then", "c", "else", "d", "fi", "e"]
  expect reached(lines, during(["a"])) == [1]
  expect reached(lines, during(["c"])) == [1, 2, 3, 5]
  expect reached(lines, during(["e"])) == [1, 2, 3, 5, 7]
}

test "a line in a loop is waited for until it comes round, or the loop is over" {
  lines: List<Text> = ["f() (", "a", "b", ")", "for x; do", "f", "c", "done", "d"]
  expect reached(lines, during(["a", "b"])) == [3, 5, 6]
  expect reached(lines, during(["c"])) == [5, 7]
  expect reached(lines, during(["d"])) == [2, 3, 5, 6, 7, 9]
}

test "a line is only reached if it is for every joint candidate" {
  lines: List<Text> = ["sleep 5", "a", "sleep 5", "b"]
  expect reached(lines, during(["sleep 5"])) == [1]
  expect reached(lines, during(["sleep 5", "sleep 5"])) == [1, 2, 3]
  expect reached(["for x; do", "sleep 5", "sleep 5", "done"], during(["sleep 5"])) == [1]
}

test "a job holds back its own remaining lines, and no others" {
  lines: List<Text> = ["for x; do (", "a", "b", "c", ") & done", "d", "e"]
  job = [program([10, 11], "b"), shell([10])]
  expect reached(lines, [look_of(job + [program([12], "d")])]) == [1, 2, 3, 6]
}

test "a job doesn't show that the script's own shell is past anything" {
  expect reached(["a", "b &", "c"], [look_of([program([10], "b")])]) == [1, 2]
}

test "a job that's only a joint candidate doesn't bring back the lines after it" {
  expect reached(["sleep 5 &", "a", "sleep 5", "b"], during(["sleep 5"])) == [1, 2, 3]
}

test "the end of a pipeline doesn't show that its beginning is over" {
  lines: List<Text> = ["(", "a", "b", ") | tee"]
  expect reached(lines, [look_of([program([10, 12], "a"), shell([10]), program([11], "tee")])])
    == [2, 4]
}

test "a subshell that may be its job's own shell isn't taken to be at a later step" {
  lines: List<Text> = ["( :; ( (", "a", "b", ") &", "c", "wait", ") ) | tee"]
  job = [program([10, 12, 13], "a"), shell([10, 12])]
  look = look_of(job + [program([10, 14], "c"), shell([10]), program([11], "tee")])
  expect reached(lines, [look]) == [1, 2, 5, 7]
}

test "a program that isn't found holds nothing back once its shell has gone on" {
  expect reached(["a", "b", "c"], [look_of([program([10], "daemon"), program([11], "b")])])
    == [1, 2]
  expect reached(["a", "b"], during(["b", "daemon"])) == []
}

test "neither what a trap may go back to nor what it cuts off is reached" {
  expect reached(["trap t USR1", "a", "b"], during(["a", "t"])) == [1, 2]
  expect reached(["trap t EXIT", "a", "b"], during(["b"])) == [2, 3]
  trap = each("trap t EXIT", "trap t 0 INT", "trap 't; exit' TERM")
  expect reached([trap, "a", "b"], during(["a", "t"])) == [1]
}

test "a line that the last trap can run is reached once it can't run any more" {
  lines: List<Text> = ["f() (", "a", "b", "c", ")", "trap f EXIT", "d"]
  expect reached(lines, during(["b"])) == [2, 3, 6]
}

test "a subshell's trap isn't the script's end" {
  expect reached(["a", "(trap t EXIT", "b)", "c"], during(["b", "t"])) == [1, 2, 3]
}

test "what may be the last trap holds back just the lines that aren't known to be past" {
  expect reached(["trap t EXIT", "a", "b", "t", "c"], during(["a", "t"])) == [2]
  expect reached(["trap t EXIT", "a", "b x", "c"], during(["a", "launched"])) == [2]
  expect reached(["trap t EXIT", "a", "b x", "c"], during(["a", "launched x"])) == [2, 3]
}

test "a busy shell is only taken to be in the last trap if that has a loop" {
  busy = during(["a"]) + [look_of([], :running)]
  expect reached(["trap echo EXIT", "a", "until :; do :; done", "b"], busy) == [2, 3]
  expect reached(["trap 'until :; do :; done' EXIT", "a", "b"], busy) == []
}

test "a trap that turns the shell into another program is the script's end" {
  became = Process { ..shell([]), role: :program(["t"]) }
  expect reached(["trap 'exec t' TERM", "a", "b"], [Look { processes: [became] }]) == [1]
}

test "a busy shell isn't taken to be at its next builtin" {
  lines: List<Text> = ["a", "b", "c", "echo", "d"]
  expect reached(lines, during(["a"]) + [look_of([], :running)]) == [1, 2]
}

test "a shell that waits to read is at its `read`" {
  expect reached(["a", "read x", "b"], [look_of([], :blocked)]) == [1, 2]
}

test "a program that isn't recognized isn't taken for the line that it's most like" {
  lines: List<Text> = [`eval "$1"`, "a", "b", "c", "d all.pdf"]
  expect reached(lines, during(["merge all.pdf"])) == [1]
  expect reached(lines, during(["a", "merge all.pdf"])) == [1, 2, 3]
}

test "a shell isn't at its `wait` while its child may not be a job" {
  lines: List<Text> = ["sleep 5", "a", "sleep 5 &", "wait", "b"]
  expect reached(lines, during(["sleep 5"])) == [1]
  expect reached(lines, during(["a", "sleep 5"])) == [1, 2, 3, 4]
}
