// What the shell's position in its script file says about the statement that it's running.
import ./outline { Outline, Place }
import ./processes { Look }
import ./target { Dialect, Target }

// bash and dash fill a buffer at a time, whose size depends on their version.
const min_buffer_size = 4096
const max_buffer_size = 8192

pub type ReadPosition { offset: Int, file_size: Int, dialect: Dialect, statement_ends: List<Int> }

pub fn ReadPosition.of(target: Target, outline: Outline, look: Look) -> ReadPosition? {
  input = try target.script_input
  file = try look.shell().descriptor(input.descriptor)
  if file.identity != input.identity { return none }
  statement_ends = outline.statement_ends.map(line => input.line_ends[line - 1])
  file_size = input.line_ends.last() else 0
  ReadPosition { offset: try file.offset, file_size, dialect: target.dialect, statement_ends }
}

// Whether a shell can have this position while it runs statement number `current`. It has read all
// of that, and at most a buffer more. bash is only ahead if it has filled a buffer or come to the
// end, and hasn't rewound since.
spec fn ReadPosition.is_during(self, current: Size, has_rewound: Bool) -> Bool {
  ends = @statement_ends
  bash_is_ahead = not has_rewound and (@offset >= 4096 or @offset == @file_size)
  current < ends.size
    and (every earlier in 0..current { ends[earlier] <= ends[current] })
    and ends[current] <= @offset
    and ((ends.get(current + 1) is none or @offset < ends[current + 1])
      or @dialect is :other
      or (@offset <= ends[current] + 8192 and (@dialect is :dash or bash_is_ahead)))
}

// A trap can run at any time, and a job goes on after its statement. Any subshell that hidden text
// starts may be a job.
pub spec fn ReadPosition.explains(
  self,
  place: Place,
  has_rewound: Bool,
  is_in_subshell: Bool,
) -> Bool {
  place.is_in_trap
    or @is_during(place.statement, has_rewound)
    or ((place.job is not none or (place.is_under_hidden and is_in_subshell))
      and any current in place.statement..@statement_ends.size { @is_during(current, has_rewound) })
}

// Whether a step at `place` can be running. `has_rewound` says that it's in a child which the
// script's own text started, since bash then gives back what it has read ahead.
pub fn ReadPosition.allows(
  self,
  place: Place,
  has_rewound: Bool,
  is_in_subshell: Bool = false,
) -> Bool {
  claim if @explains(place, has_rewound, is_in_subshell) { result }

  // What hasn't been read is ruled out, and under bash, so is a foreground child of what's past.
  claim if result and not place.is_in_trap {
    @statement_ends.get(place.statement) is some(end) and end <= @offset
  }

  claim if result
      and @dialect is :bash
      and has_rewound
      and place.job is none
      and not (place.is_under_hidden and is_in_subshell)
      and not place.is_in_trap {
    @statement_ends.get(place.statement + 1) is none
      or @offset < @statement_ends[place.statement + 1]
  }

  if place.is_in_trap { return true }

  // A shell reads all of a statement before it runs any of it.
  end = @statement_ends[place.statement]
  if end > @offset { return false }

  is_last_read = (@statement_ends.get(place.statement + 1) else return true) > @offset
  may_be_job = place.job is not none or (place.is_under_hidden and is_in_subshell)
  if is_last_read or may_be_job { return true }
  is_near = @offset - end <= max_buffer_size
  match @dialect {
    :bash => is_near and not has_rewound and (@offset >= min_buffer_size or @offset == @file_size)
    :dash => is_near
    :other => true
  }
}

// Whether the shell may be at that place, or have yet to come to it.
pub fn ReadPosition.is_not_past(self, place: Place) -> Bool {
  @statement_ends[place.statement] > @offset or @allows(place, has_rewound: false)
}
