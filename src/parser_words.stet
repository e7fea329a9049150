// Words, with their quotes and expansions.
part of parser

const word_enders = ascii_set(" \t\n;&|<>()")

fn add_part(edit parts: List<Part>, take part: Part) {
  if part is :plain(more) and edit parts.last() is some(:plain(text)) { return text.add(more) }
  if part is :quoted(more) and edit parts.last() is some(:quoted(text)) { return text.add(more) }
  parts.push(part)
}

fn Parser.next_char(edit self) -> Text {
  (c, size) = @text.bytes.decode_char(@at) else fail Unreadable {}
  @at += size
  "{c}"
}

fn Parser.word(edit self) -> Word? {
  var parts = List<Part>()
  while @peek() is some(byte) {
    start = @at
    if @eat("<(") or @eat(">(") {
      @substitution(is_background: true)
      parts.push(:expansion(@text[start..@at], false))
    } else if byte == '(' and parts.last() is some(:plain(text)) and opens_group(text) {
      is_array = text.ends_with("=")
      if not is_array { parts[parts.size - 1] = :plain(text[..text.size - 1]) }
      @skip_group(has_comments: is_array)
      parts.push(:expansion(@text[if is_array { start } else { start - 1 }..@at], true))
    } else if word_enders.has(byte) {
      break
    } else if @eat("\\\n") {
      continue
    } else if @eat("\\") {
      add_part(edit parts, :quoted(@next_char()))
    } else if @eat("'") {
      add_part(edit parts, :quoted(@single_quoted()))
    } else if @eat("$'") {
      parts.push(@escaped_string())
    } else if @eat("\"") or @eat("$\"") {
      @double_quoted(edit parts)
    } else if @eat_expansion() {
      parts.push(:expansion(@text[start..@at], true))
    } else {
      add_part(edit parts, :plain(@next_char()))
    }
  }

  if parts.is_empty() { none } else { Word { parts } }
}

// Whether a parenthesis after this text opens an array or an extended glob.
fn opens_group(text: Str) -> Bool { text.bytes.last() is some('=' | '@' | '!' | '*' | '+' | '?') }

fn Parser.single_quoted(edit self) -> Text {
  start = @at
  size = @text[start..].find('\'') else fail Unreadable {}
  @at += size + 1
  @text[start..start + size]
}

// Reads the rest of `$'…'`. It's a gap because bash and dash give it different values.
fn Parser.escaped_string(edit self) -> Part {
  start = @at - 2
  while not @eat("'") {
    _ = @eat("\\")
    _ = @next_char()
  }

  :expansion(@text[start..@at], false)
}

fn Parser.double_quoted(edit self, edit parts: List<Part>) {
  add_part(edit parts, :quoted(""))
  while not @eat("\"") {
    start = @at
    if @eat("\\\n") { continue }
    if @eat_expansion() {
      source = @text[start..@at]
      is_list = source == "$@" or (source.starts_with(`${`) and source.has('@'))
      parts.push(:expansion(source, is_list))
    } else {
      if @text.get(@at + 1) is some('$' | '`' | '"' | '\\') { _ = @eat("\\") }
      add_part(edit parts, :quoted(@next_char()))
    }
  }
}

// Skips one expansion, if there's one here, and keeps any commands that it runs.
fn Parser.eat_expansion(edit self) -> Bool {
  max_depth 100

  if @sees("$((") and @is_arithmetic(@at + 1) {
    @at += 1
    @skip_group(has_comments: false)
  } else if @eat("$(") {
    @substitution(is_background: false)
  } else if @eat("`") {
    @backquoted()
  } else if @eat(`${`) {
    while not @eat("}") { @skip_quoted_unit() }
  } else if @eat("$[") {
    while not @eat("]") { @skip_quoted_unit() }
  } else if not @sees("$") {
    return false
  } else {
    match @text.get(@at + 1) {
      some('0'..='9' | '@' | '*' | '#' | '?' | '-' | '$' | '!') => @at += 2
      some('a'..='z' | 'A'..='Z' | '_') => @at = @text.skip(@at + 1, name_bytes)
      else => return false
    }
  }

  true
}

// Tells `((1 + 2))` from `((a); b)`, where `start` is at the first parenthesis.
fn Parser.is_arithmetic(self, start: Size) -> Bool {
  var depth = 0
  for at in start + 1..@text.size {
    if @text[at] == '(' { depth += 1 }
    if @text[at] == ')' { depth -= 1 }
    if depth == 0 { return @text.get(at + 1) == ')' }
  }

  false
}

// Skips an expansion or a character, where quotes mean nothing, as in a here-document.
fn Parser.skip_unit(edit self) {
  if @eat_expansion() { return }
  _ = @eat("\\")
  _ = @next_char()
}

fn Parser.skip_quoted_unit(edit self) {
  var unused = List<Part>()
  if @eat("$'") {
    _ = @escaped_string()
  } else if @eat("\"") {
    @double_quoted(edit unused)
  } else if @sees("'") and @text.bytes[@at + 1..@end_of_line()].has('\'') {
    // A lone quote is just an apostrophe, as in "${name:-it's missing}".
    @at += 1
    _ = @single_quoted()
  } else {
    @skip_unit()
  }
}

// Skips from a parenthesis to the one that closes it.
fn Parser.skip_group(edit self, has_comments: Bool) {
  @require_token("(")
  var depth = 1
  while depth > 0 {
    if @eat("(") {
      depth += 1
    } else if @eat(")") {
      depth -= 1
    } else if has_comments and @sees("#") and word_enders.has(@text[@at - 1]) {
      @at = @end_of_line()
    } else {
      @skip_quoted_unit()
    }
  }
}

fn Parser.substitution(edit self, is_background: Bool) {
  outer = replace(edit @pending, [])
  commands = @block()
  @require_token(")")
  @pending = outer + @pending
  @substitutions.push(Substitution { commands, is_background })
}

fn Parser.backquoted(edit self) {
  first_line = @line()
  var text = ""
  while not @eat("`") {
    if @text.get(@at + 1) is some('$' | '`' | '\\') { _ = @eat("\\") }
    text.add(@next_char())
  }

  commands = @inside(text, first_line, (edit inner) => {
    block = inner.block()
    if not inner.is_done() { fail Unreadable {} }
    block
  })

  @substitutions.push(Substitution { commands, is_background: false })
}
