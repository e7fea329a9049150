import system { FakeDisk }
import ./fake_proc { add_file, add_process }

with Fs, Disk, FileInfo, FileControl = FakeDisk.new()

test "a command line that changes as it's read isn't believed" {
  add_process(101, 100, ["/bin/sh", "./step", "b"])
  Fs.read.answer_next(:ok(copy "env\0--\0./step\0b\0\0".bytes))
  expect arguments(101) is none
  expect arguments(101) == ["/bin/sh", "./step", "b"]
}

test "a shell's files have paths and offsets" {
  add_process(100, 1, ["bash", "export.sh"])
  add_file(100, 255, "export.sh", "render\n", offset: 7)
  expect shell_descriptors(100)[..]
    is [Descriptor { number: 255, path: some("/job/export.sh"), offset: some(7), .. }]
}

test "a start time that no machine could have reached isn't believed" {
  expect parse_status(1, ") S 1 1 1 0 1 4 0 0 0 0 0 0 0 0 0 0 1 0 923372036854775807") is none
}
