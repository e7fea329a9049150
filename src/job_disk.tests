import system { FakeDisk }
import tasks
import ./fake_proc { add_process, write_file }

with Fs, Disk, FileInfo, FileControl = FakeDisk.new()

// The job has been running for a minute.
fn started_disk() -> JobDisk {
  add_process(100, 1, ["sh", "job.sh"])
  write_file("/job/v1/a.sh", "one")
  write_file("/job/v2/a.sh", "two")
  file_details.make_symlink("v1", "/job/current")
  file_details.make_symlink("/job/v2/a.sh", "/job/v1/b.sh")
  file_details.make_symlink("loop", "/job/loop")
  file_details.make_symlink("/proc/100/cmdline", "/job/kernel")
  disk = JobDisk { pid: 100, settled: FileTime.of(Clock.now() + 1s) }
  _ = tasks.sleep(1m)
  disk
}

fn JobDisk.outcome(self, path: Str) -> Text {
  @text_of(@find(path)) catch reason { "({reason.name})" }
}

fn outcome_of(path: Str) -> Text { started_disk().outcome(path) }

test outcome_of {
  "/job/v1/a.sh"               => "one"
  "/job//./current/a.sh"       => "one"
  "/job/current/b.sh"          => "two"
  "/../job/current/../v2/a.sh" => "two"
  "/job/v1/c.sh"               => "(absent)"
  "/job/v1/a.sh/../a.sh"       => "(unopened)"
  "/job/loop"                  => "(unopened)"
  "/job/v1"                    => "(irregular)"
  "/job/kernel"                => "(irregular)"
}

test "a file that's been edited, removed or replaced isn't read" {
  disk = started_disk()
  write_file("/job/v1/a.sh", "new")
  expect disk.outcome("/job/v1/a.sh") == "(changed)"
  io.remove("/job/v1/a.sh")
  expect disk.outcome("/job/v1/a.sh") == "(missing)"
  io.rename("/job/v2/a.sh", "/job/v1/a.sh")
  expect disk.outcome("/job/v1/a.sh") == "(changed)"
}

test "nor is an old one behind a new link" {
  disk = started_disk()
  io.remove("/job/current")
  file_details.make_symlink("v2", "/job/current")
  expect disk.outcome("/job/current/a.sh") == "(changed)"
}

test "or one in a folder that's been moved into its place" {
  disk = started_disk()
  io.rename("/job/v1", "/job/old")
  io.rename("/job/v2", "/job/v1")
  expect disk.outcome("/job/v1/a.sh") == "(changed)"
}

test "the job's own work in a folder changes no other file" {
  disk = started_disk()
  for path in ["/log", "/job/log", "/job/v1/log"] { write_file(path, "") }
  expect disk.outcome("/job/current/a.sh") == "one"
}

test "a file that's private can't be opened" {
  disk = started_disk()
  Fs.denied = ["/job/v1/a.sh"]
  expect disk.outcome("/job/v1/a.sh") == "(unopened)"
}
