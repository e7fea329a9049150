// The system call that a process is asleep or stopped in, from what /proc/PID/syscall says.

pub type Name = read | write | open | openat | select | wait4 | sigsuspend | other

// An argument is none if it's too large for an Int, as a negative one is. There are none at all if
// they've been lost.
pub data SystemCall { name: Name, arguments: List<Int?> = [] }

pub fn SystemCall.argument(self, at: Size) -> Int? { try @arguments.get(at) }

pub const access_mode = 0o3
pub const close_on_exec = 0o2000000
const no_hang = 1

// Whether only its arguments could have shown that it was no wait.
pub fn SystemCall.is_unclear(self) -> Bool {
  @arguments.is_empty() and @name is :read | :open | :openat | :wait4
}

// Whether it's a wait4 that only asks if a child has ended.
pub fn SystemCall.is_poll(self) -> Bool {
  @name is :wait4 and @argument(2) is some(options) and (options & no_hang) != 0
}

// The flags, if it opens a file.
fn SystemCall.open_flags(self) -> Int? {
  match @name {
    :open => @argument(1)
    :openat => @argument(2)
    else => none
  }
}

pub fn SystemCall.is_for_output(self) -> Bool {
  @name is :write or (@open_flags() is some(flags) and (flags & access_mode) != 0)
}

// As `<` and `.` do. A glob's folder and the C library's own files are opened to close on exec.
pub fn SystemCall.opens_input(self) -> Bool {
  @open_flags() is some(flags) and (flags & (access_mode | close_on_exec)) == 0
}

// These are the values that an ELF header has.
const x86_64 = 62
const arm64 = 183

const machine_offset = 18
pub const header_size = machine_offset + 2

table name_on_x86_64(number: Int) -> Name {
  0         => :read
  1         => :write
  2         => :open
  257       => :openat
  23 or 270 => :select
  61        => :wait4
  130       => :sigsuspend
  else      => :other
}

table name_on_arm64(number: Int) -> Name {
  63   => :read
  64   => :write
  56   => :openat
  72   => :select
  260  => :wait4
  133  => :sigsuspend
  else => :other
}

// A signal that comes along with a stop, as SIGCHLD does, gets its handler's arguments put in place
// of the call's. The third of those is just above the stack pointer, which comes after the six.
fn is_in_handler(arguments: [Int?]) -> Bool {
  arguments is [_, _, some(context), _, _, _, some(stack), ..] and context - stack == 8
}

// `header` is the start of the process's program, or is empty if that can't be read. Returns none
// for a machine whose numbers aren't known.
pub fn parse(text: [u8], header: [u8]) -> SystemCall? {
  words = text.words().list()
  number = words.first()?.to_int() else return SystemCall { name: :other }
  arguments = words[1..].map(word => word.strip_prefix("0x")?.parse_digits(16))
  machine = if header.le16(machine_offset) is some(found) { Int(found) } else { x86_64 }
  if machine == x86_64 {
    return SystemCall {
      name: name_on_x86_64(number),
      arguments: if is_in_handler(arguments) { [] } else { arguments },
    }
  }

  if machine == arm64 { SystemCall { name: name_on_arm64(number), arguments } } else { none }
}

fn header_for(machine: u8) -> List<u8> { List.filled(machine_offset, u8(0)) + [machine, 0] }

test "a number means what it does on the process's own machine" {
  expect parse("56 0x1200011", header_for(62))?.name == :other
  expect parse("56 0xffffff9c", header_for(183))?.name == :openat
  expect parse("61 0xffffffff", header_for(3)) is none
  expect parse(each("running", "-1 0x7ffc 0x56"), header_for(62))?.name == :other
}

test "an argument keeps its place after one that's negative" {
  call = parse("257 0xffffffffffffff9c 0x5600 0x241 0x1b6", []) else panic("it isn't read")
  expect call.is_for_output() and not call.opens_input()
}

test "a signal handler's arguments aren't taken for the call's" {
  expect parse("0 0x11 0x7ffd0438 0x7ffd0308 0x0 0x0 0x0 0x7ffd0300 0x5600", [])?.is_unclear()
    == true
  expect parse("0 0x0 0x7ffd0438 0x1 0x0 0x0 0x0 0x7ffd0300 0x7f00", [])?.is_unclear() == false
}
