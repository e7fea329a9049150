import system { FakeDisk, FileTime }
import ./fake_proc { add_process, write_file }
import ./job_disk { JobDisk }
import ./launch { Launch }

// The lines that keep the named one running.
fn lines_under(outline: Outline, name: Str) -> List<Int> {
  goal = Goal.of(outline, name) else return []
  Set.of(goal.steps.map(step => outline.steps[step].line)).keys().sorted()
}

fn outline_of(lines: [Text]) -> Outline { Outline.new(lines.join("\n")) }

test "a loop's first line and a call stand for all that's inside them" {
  outline = outline_of(["f() (a", "b)", "for x; do", "c", "f \\", "-v", "done", "(d", "e)"])
  expect lines_under(outline, "1") == [1]
  expect lines_under(outline, "3") == [1, 2, 3, 4, 5]
  expect lines_under(outline, "4") == [4]
  expect lines_under(outline, each("5", "6")) == [1, 2, 5]
  expect lines_under(outline, "8") == [8]
  expect lines_under(outline_of(["while", "a", "do b; done"]), "1") == [2, 3]
}

test "a line that can never run is no goal" {
  outline = outline_of(["f() (a)", "# note", "for x; do", "", "b", "done", "exit", "c"])
  expect Goal.of(outline, each("0", "1", "2", "4", "6", "8", "9")) is none
  expect Goal.of(outline, each("", "five", "+5", "5 ", ":5", "5:", "9".repeat(30))) is none
  expect Goal.of(outline, "5") is not none
}

test "a sourced line is named by its file" with Fs, Disk, FileInfo, FileControl = FakeDisk.new() {
  add_process(1, 0, ["sh"])
  write_file("/job/lib/a:b.sh", "f() (a)\nb\n")
  write_file("/etc/c.sh", "c\n")
  disk = JobDisk { pid: 1, settled: FileTime.of(Clock.now() + 1h) }
  launch = Launch { disk, dialect: :dash, script: "/job/job.sh" }
  outline = Outline.new(". /job/lib/a:b.sh\n. /etc/c.sh\nf\n", launch)
  expect lines_under(outline, "1") == [1, 5]
  expect lines_under(outline, "lib/a:b.sh:1") == [4]
  expect lines_under(outline, "/etc/c.sh:1") == [6]

  // A number never strays into the next file.
  expect Goal.of(outline, each("4", "lib/a:b.sh:3", "/etc/c.sh:0", "c.sh:1", "job.sh:1")) is none
}
