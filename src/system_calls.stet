// The system call that a process is asleep or stopped in, from what /proc/PID/syscall says.

pub type Name = read | write | open | openat | select | wait4 | sigsuspend | other

pub data SystemCall { name: Name }

// These are the values that an ELF header has.
const x86_64 = 62
const arm64 = 183

const machine_offset = 18
pub const header_size = machine_offset + 2

table name_on_x86_64(number: Int) -> Name {
  0         => :read
  1         => :write
  2         => :open
  257       => :openat
  23 or 270 => :select
  61        => :wait4
  130       => :sigsuspend
  else      => :other
}

table name_on_arm64(number: Int) -> Name {
  63   => :read
  64   => :write
  56   => :openat
  72   => :select
  260  => :wait4
  133  => :sigsuspend
  else => :other
}

// `header` is the start of the process's program, or is empty if that can't be read. Returns none
// for a machine whose numbers aren't known.
pub fn parse(text: [u8], header: [u8]) -> SystemCall? {
  number = text.cut(' ').0.to_int() else return SystemCall { name: :other }
  machine = if header.le16(machine_offset) is some(found) { Int(found) } else { x86_64 }
  if machine == x86_64 { return SystemCall { name: name_on_x86_64(number) } }
  if machine == arm64 { SystemCall { name: name_on_arm64(number) } } else { none }
}

fn header_for(machine: u8) -> List<u8> { List.filled(machine_offset, u8(0)) + [machine, 0] }

test "a number means what it does on the process's own machine" {
  expect parse("56 0x1200011", header_for(62))?.name == :other
  expect parse("56 0xffffff9c", header_for(183))?.name == :openat
  expect parse("61 0xffffffff", header_for(3)) is none
  expect parse(each("running", "-1 0x7ffc 0x56"), header_for(62))?.name == :other
}
