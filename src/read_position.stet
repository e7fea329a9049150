// What the shell's position in its script file says about the statement that it's running.
import ./outline { Outline, Place }
import ./processes { Look }
import ./target { Dialect, Target }

// bash and dash fill a buffer of at most this size at a time.
const buffer_size = 8192

pub type ReadPosition { offset: Int, dialect: Dialect, statement_ends: List<Int> }

pub fn ReadPosition.of(target: Target, outline: Outline, look: Look) -> ReadPosition? {
  source = try target.source
  file = try look.shell().descriptor(source.descriptor)
  if file.identity != source.identity { return none }
  statement_ends = outline.statement_ends.map(line => source.line_ends[line - 1])
  ReadPosition { offset: try file.offset, dialect: target.dialect, statement_ends }
}

// Whether a shell can have this position while it runs statement number `current`. It has read all
// of that, and at most a buffer more. While bash has a child, it hasn't read the next statement.
spec fn ReadPosition.is_during(self, current: Size, has_child: Bool) -> Bool {
  ends = @statement_ends
  current < ends.size
    and (every earlier in 0..current { ends[earlier] <= ends[current] })
    and ends[current] <= @offset
    and ((ends.get(current + 1) is none or @offset < ends[current + 1])
      or @dialect is :other
      or (@offset <= ends[current] + 8192 and (@dialect is :dash or not has_child)))
}

// A trap can run at any time, and a job goes on after its statement.
pub spec fn ReadPosition.explains(self, place: Place, is_child: Bool) -> Bool {
  place.is_in_trap
    or @is_during(place.statement, is_child)
    or (place.job is not none
      and any current in place.statement..@statement_ends.size { @is_during(current, is_child) })
}

// Whether a step at `place` can be running. `is_child` says that it's in a child of the shell.
pub fn ReadPosition.allows(self, place: Place, is_child: Bool) -> Bool {
  claim if @explains(place, is_child) { result }

  // What hasn't been read is ruled out, and under bash, so is a foreground child of what's past.
  claim if result and not place.is_in_trap {
    @statement_ends.get(place.statement) is some(end) and end <= @offset
  }

  claim if result
      and @dialect is :bash
      and is_child
      and place.job is none
      and not place.is_in_trap {
    @statement_ends.get(place.statement + 1) is none
      or @offset < @statement_ends[place.statement + 1]
  }

  if place.is_in_trap { return true }

  // A shell reads all of a statement before it runs any of it.
  end = @statement_ends[place.statement]
  if end > @offset { return false }

  is_last_read = (@statement_ends.get(place.statement + 1) else return true) > @offset
  if is_last_read or place.job is not none { return true }
  match @dialect {
    // bash gives back what it has read ahead whenever it starts a child.
    :bash => not is_child and @offset - end <= buffer_size
    :dash => @offset - end <= buffer_size
    :other => true
  }
}
