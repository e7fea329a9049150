test "a shell's options are told from its script" {
  expect invocation_of(["bash", "-eo", "pipefail", "--norc", "a.sh", "-c"]) == :file(["a.sh", "-c"])
  expect invocation_of(["bash", "--rcfile", "rc", "--", "-a.sh"]) == :file(["-a.sh"])
  expect invocation_of(["sh", "-ec", "a; b", "name"]) == :inline("a; b")
  expect invocation_of(["sh", "-s", "north"]) == :standard_input
  expect invocation_of(["bash", "-o"]) == :standard_input
}

fn kept_file(number: Int, take path: Text?) -> Descriptor {
  Descriptor {
    number,
    kind: :regular,
    identity: (1, number),
    path,
    closes_on_exec: true,
    is_read_only: true,
  }
}

test "the script is told from an input that was set aside" {
  open = [kept_file(10, "/job/plots.txt"), kept_file(11, "/job/a.sh"), kept_file(255, none)]
  expect script_descriptor(open, "./a.sh", :bash)?.number == 255
  expect script_descriptor(open, "./a.sh", :dash)?.number == 11
  expect script_descriptor([kept_file(10, none)], "removed.sh", :dash)?.number == 10
  expect script_descriptor([kept_file(3, "/job/a.sh")], "a.sh", :dash) is none
}

expect line_ends_of("a\n\nbc") == [2, 3, 5]
expect is_login(["bash", "-el", "a.sh"]) and not is_login(["bash", "--noprofile", "a.sh", "-l"])
