import file_details
import system { FakeDisk }
import ./fake_proc { add_launch, write_file }
import ./launch { Parent }

with Fs, Disk, FileInfo, FileControl = FakeDisk.new()

// The shell is in `folder`, and runs /job/job.sh by that name. Each folder has an x.
fn launch_of(name: Str, named: Str, folder: Str) -> Launch {
  for path in ["/job/job.sh", "/x", "/job/x", "/other/x", "/other/y"] { write_file(path, "") }
  write_file("/job/y", "cd /other")
  file_details.make_symlink("/job/job.sh", "/other/link.sh") catch _ {}
  Launch {
    ..add_launch(:bash, "/job/job.sh"),
    name,
    environment: Map.of_pairs([("PWD", "{named}"), ("OLDPWD", "/")]),
    folder,
  }
}

fn file_with(launch: Launch, script: Str) -> Text {
  outline = outline_of(script, launch)
  outline.sources.files[outline.files.get(1) else return "?"].name
}

fn file_for(name: Str, named: Str, folder: Str, script: Str) -> Text {
  file_with(launch_of(name, named, folder), script)
}

test "a shell that can't have moved started where it is, whatever PWD says" {
  expect file_for("/job/job.sh", each("", "/job", "/other"), "/other", ". ./x") == "/other/x"
  expect file_for("../job/job.sh", "/job", "/other", ". ./x") == "/other/x"
  expect file_for("job.sh", "/other", "/job", ". ./x") == "x"
  expect file_for("job.sh", "/other", "/job", `cd "$(dirname "$0")"; . ./x; cd /`) == "x"
}

test "one that has moved started where its name leads to the script" {
  expect file_for("job/job.sh", "/", "/other", ". ./x; cd /other") == "/x"
  expect file_for("link.sh", "/other", "/job", ". ./x; cd /job") == "/other/x"
  expect file_for("job.sh", "/job", "/other", ". ./y") == "y"
}

test "PWD alone isn't believed" {
  expect file_for("job.sh", each("", "/other"), "/", ". ./x; cd /") == "?"
  expect file_for("job.sh", "/", "/other", ". ./y") == "?"
  expect file_for(each("/job/job.sh", "../job/job.sh"), "/other", "/", ". ./x; cd /") == "?"
  expect file_for("/job/job.sh", "/job", "/other", ". ./y") == "?"
  expect file_for("/job/job.sh", "/job", "/other", `. ./x; eval "$1"`) == "?"
}

test "nor is the shell's own folder, since the script may have been run through a link" {
  expect file_for("job.sh", "/", "/job", ". ./x; cd {each("$1", "..", "/job")}") == "?"
}

test "a link that leads back to the shell's folder may have brought it there" {
  launch = launch_of("/job/job.sh", "", "/other")
  file_details.make_symlink("/other", "/other/link")
  expect file_with(launch, ". ./x; cd link") == "?"
}

test "PWD is believed if the shell is there, and the script didn't take it there" {
  expect file_for("/job/job.sh", "/job", "/job", ". ./x; cd /") == "x"
  expect file_for("/job/job.sh", "/job", "/job", ". ./x; cd /job") == "?"
}

test "or if a shell set it" {
  launch = launch_of("/job/job.sh", "/job", "/other")
  for (folder, is_shell, file) in [("/job", true, "y"), ("/job", false, "?"), ("/", false, "y")] {
    expect file_with(Launch { ..launch, parent: Parent { folder, is_shell } }, ". ./y") == file
  }
}

test "a whole path needs no start" {
  expect file_for("/job/job.sh", "", "/", `cd "${0%/*}"; . ./x; cd /`) == "x"
}
