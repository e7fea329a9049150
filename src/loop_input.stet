// Which line a `while read` loop has got to, from the shell's position in the file that it reads.
import io
import system
import ./processes { Descriptor, Look, Process, is_below }
import ./procfs
import ./redirections { Streams, file_score }

pub data InputLine { text: Text, number: Int, count: Int, file: io.File }

// The file's lines that have `part` in them.
pub fn InputLine.lines_with(self, part: Str) -> List<Text> {
  var lines = List<Text>()
  @file.each_line(line => {
    if line.contains(part) { lines.push(system.decode_file_name(line)) }
  })

  lines
}

// Only the end of a longer line is shown.
const max_line_bytes = 4096

// The line that ends at `offset`. If none does, something other than `read` has moved the position.
fn line_before(take file: io.File, offset: Int) -> InputLine? {
  if offset <= 0 { return none }
  start = max(offset - max_line_bytes, 0)
  tail = try file.read_exact(start, offset - start)
  var size = 0, earlier_breaks = 0, breaks = 0, ends_with_break = false
  file.read_with(chunk => {
    earlier_breaks += chunk.first_items(max(offset - 1 - size, 0)).count(byte => byte == '\n')
    breaks += chunk.count(byte => byte == '\n')
    size += chunk.size
    ends_with_break = chunk.ends_with("\n")
  })

  if not tail.ends_with("\n") and offset != size { return none }
  line = tail.strip_suffix("\n") else tail
  InputLine {
    text: system.decode_file_name(line.cut_last('\n').1 else line),
    number: earlier_breaks + 1,
    count: if ends_with_break { breaks } else { breaks + 1 },
    file,
  }
}

// `number` is the descriptor that the loop reads, and the streams are the loop's and the step's.
pub data Input { number: Int, at_loop: Streams, at_step: Streams }

// A redirection inside the loop may have set the file aside, under a number that the shell chose.
fn held_input(shell: Process, input: Input, scripts: [(Int, Int)]) -> Descriptor? {
  some(:file(word, _)) = input.at_loop.get(input.number) else return none
  files = shell.descriptors.filter(file => {
    file.is_read_only and not scripts.has(file.identity) and file_score(word, file) >= 0
  })

  if input.at_step.get(input.number) == input.at_loop.get(input.number) {
    return files.first_where(file => file.number == input.number)
  }

  // bash redirects a simple command in its child, which leaves the file where it was.
  fitting = files.filter(file => {
    is_inner =
      input.at_step.get(input.number) is some(:file(inner, _)) and file_score(inner, file) >= 0
    file.closes_on_exec or (file.number == input.number and not is_inner)
  })

  if fitting.size == 1 { fitting[0] } else { none }
}

// The shell may have closed the file since the look, or have reused its number.
fn line_of(shell: Process, held: Descriptor) -> InputLine? {
  file = io.open(procfs.open_file(shell.id.pid, held.number))
  stat = file.stat()
  if (stat.device, stat.inode) == held.identity { line_before(file, try held.offset) } else { none }
}

// `scripts` has the identities of the script's own file and of those that it sources.
pub fn current_line(
  look: Look,
  process: Process,
  input: Input,
  scripts: [(Int, Int)],
) -> InputLine? {
  for shell in look.processes {
    if shell.id != process.id and not is_below(process.lineage, shell.lineage) { continue }
    held = held_input(shell, input, scripts) else continue
    return line_of(shell, held) catch _ { none }
  }

  none
}
