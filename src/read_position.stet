// What the shell's position in its script file says about the statement that it's running.
import ./outline { Outline, Place }
import ./processes { Look }
import ./target { Dialect, Target }

// bash and dash fill a buffer of at most this size at a time.
const buffer_size = 8192

pub type ReadPosition { offset: Int, dialect: Dialect, statement_ends: List<Int> }

pub fn ReadPosition.of(target: Target, outline: Outline, look: Look) -> ReadPosition? {
  source = try target.source
  file = try look.shell().descriptor(source.descriptor)
  if file.identity != source.identity { return none }
  statement_ends = outline.statement_ends.map(line => source.line_ends[line - 1])
  ReadPosition { offset: try file.offset, dialect: target.dialect, statement_ends }
}

// Whether a step at `place` can be running. `is_child` says that it's in a child of the shell.
pub fn ReadPosition.allows(self, place: Place, is_child: Bool) -> Bool {
  if place.is_in_trap { return true }

  // A shell reads all of a statement before it runs any of it.
  end = @statement_ends[place.statement]
  if end > @offset { return false }

  is_last_read = (@statement_ends.get(place.statement + 1) else return true) > @offset
  if is_last_read or place.job is not none { return true }
  match @dialect {
    // bash gives back what it has read ahead whenever it starts a child.
    :bash => not is_child and @offset - end <= buffer_size
    :dash => @offset - end <= buffer_size
    :other => true
  }
}
