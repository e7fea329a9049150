// Sourced files. One that's read is laid out at each `.` line, much as a function's body is.
part of outline

// `words` begins with the `.` or `source`.
fn Builder.add_source(edit self, words: [Word], command: Command) {
  path = words.get(1)?.literal() else ""
  if not path.starts_with("/") { return @add_unread(:unknown_path, command) }
  match @outline.sources.open(path) {
    :file(index) => @add_file(index, command)
    :unread(reason) => @add_unread(reason, command)
  }
}

fn Builder.add_unread(edit self, reason: Reason, command: Command) {
  _ = @outline.unread_sources.get_or_insert(command.line, reason)
  @add_unread_text(command.line, command.last_line)
}

fn Builder.add_unread_text(edit self, line: Int, last_line: Int) {
  @outline.runs_other_text = true
  @has_unread_file = true
  @add_hidden(line, last_line)
}

fn Builder.add_file(edit self, index: Size, command: Command) {
  @outline.files.push_unique(index)
  if @open_calls.find_where(open => open.file == index) is some(open) {
    @add_hidden(command.line, command.last_line)
    return @reenter(open)
  }

  @add_step(:builtin("."), command.line, command.last_line)
  outer = @enter(:file, command.line)
  @place.is_sourced = true
  passed = @open_calls.last()?.passed else Set()
  @open_calls.push(OpenCall { callees: Set(), is_by_name: false, file: index, passed, start: @at })
  evaluation = @evaluation.take()
  @add_statements(copy @outline.sources.files[index])
  @evaluation = evaluation
  @close_call()
  @leave(outer)
}

// A file's commands are sure to run if its `.` is, until one of them may return.
fn Builder.add_statements(edit self, file: Frozen<File>) {
  first_jump = @jumps.size
  var is_sure = @depth == @outermost_depth
  for statement in file.statements {
    for command in statement.commands {
      own_jumps = @jumps.size
      if is_sure { @add_outermost(command) } else { @add(command) }
      is_sure = is_sure and not @jumps[own_jumps..].any(jump => jump.to is :after_call)
    }
  }

  if file.unread_from is some(line) { @add_unread_text(line, line) }
  @join(@take_returns(first_jump))
}
