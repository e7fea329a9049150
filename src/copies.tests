// Scripts that run themselves again, through the real main on a simulated machine.
import file_details
import server/scenarios { CommandResult, main_host, run_command }
import ./fake_proc { add_process, set_offset }
import ./scenes { followed, with_files }

// Has the shell run `flock`, and that run a dash on the same script.
fn add_copy() {
  add_process(200, 100, ["flock", "lock", "job.sh"])
  add_process(4250, 200, ["dash", "job.sh"])
  file_details.make_symlink("/job/job.sh", "/proc/4250/fd/10")
  set_offset(4250, 10, 0)
}

test "a copy of the script gets a note, even if it's another user's" with scenarios {
  with_files("a\nflock lock \"$0\"\n", [], () => {
    add_copy()
    if each(true, false) {
      main_host().edit_disk(disk => { disk.denied = ["/proc/4250/fd"] })
    }

    message = "the script is running itself again, as pid 4250"
    expect run_command(each("100", "100 --until 2")).stdout.contains("\nNote: {message}.\n\n")
    stderr = "whatline: --until 1: {message}, which may have yet to run that line\n"
    expect run_command("100 --until 1") == CommandResult { exit_code: 2, stderr }
  })
}

test "--follow notes a copy once" with scenarios {
  with_files("flock lock \"$0\"\n", [], () => {
    lines =
      followed(["flock lock job.sh", "!copy", "!nothing"], what => if what == "copy" { add_copy() })
    expect lines[1..]
      == ["Note: the script is running itself again, as pid 4250.", "The script has ended."]
  })
}
