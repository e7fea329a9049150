// Commands that hold other commands: branches, loops, groups and functions.
part of parser

// The text as far as the next space or operator. A reserved word is never quoted.
fn Parser.keyword(self) -> Str {
  rest = @text[@at..]
  rest[..rest.find_in(word_enders) else rest.size]
}

fn Parser.eat_keyword(edit self, keyword: Str) -> Bool {
  @skip_blanks()
  @keyword() == keyword and @eat(keyword)
}

fn Parser.require_keyword(edit self, keyword: Str) {
  @skip_lines()
  if not @eat_keyword(keyword) { fail Unreadable {} }
}

fn Parser.block_until(edit self, keyword: Str) -> List<Command> {
  commands = @block()
  @require_keyword(keyword)
  commands
}

fn Parser.sees_closer(self) -> Bool {
  @sees(")")
    or @sees(";;")
    or @sees(";&")
    or @keyword() is "then" | "elif" | "else" | "fi" | "do" | "done" | "esac" | "}"
}

fn Parser.sees_opener(self) -> Bool {
  @sees("(") or @keyword() is "if" | "case" | "for" | "select" | "while" | "until" | `{` | "[["
}

// Returns whether there are any. Before a simple command `time` stays a word, since in dash it's a
// program.
fn Parser.skip_prefixes(edit self) -> Bool {
  var is_negated = false
  while @eat_keyword("!") { is_negated = true }
  start = @at
  if not @eat_keyword("time") { return is_negated }
  _ = @eat_keyword("-p")
  @skip_blanks()
  if not @sees_opener() { @at = start }
  true
}

// Returns none, having read nothing, if a simple command starts here.
fn Parser.compound(edit self) -> Form? {
  if @sees_closer() { fail Unreadable {} }
  if @sees("((") and @is_arithmetic(@at) {
    start = @at
    @skip_group(has_comments: false)
    return :simple(Simple { sum: @text[start..@at] })
  }

  if @eat("(") {
    commands = @block()
    @require_token(")")
    return :subshell(commands)
  }

  if @eat_keyword(`{`) { return :group(@block_until("}")) }
  if @eat_keyword("[[") { return @bracket_test() }
  if @eat_keyword("if") { return @branches() }
  if @eat_keyword("case") { return @cases() }
  if @eat_keyword("for") { return @for_loop(is_menu: false) }
  if @eat_keyword("select") { return @for_loop(is_menu: true) }
  if @eat_keyword("coproc") { return @coprocess() }
  if @eat_keyword("while") or @eat_keyword("until") {
    header = Header.condition(@block_until("do"))
    return :repeat(Loop { header, body: @block_until("done") })
  }

  @function()
}

fn Parser.bracket_test(edit self) -> Form {
  loop {
    while @eat(" ") or @eat("\t") or @eat("\\\n") or @eat_line_break() {}
    if @keyword() == "]]" and @eat("]]") { return :simple(Simple {}) }
    if @word() is none { _ = @next_char() }
  }
}

fn Parser.branches(edit self) -> Form {
  var branches = List<Branch>()
  loop {
    condition = @block_until("then")
    branches.push(Branch { condition, body: @block() })
    if @eat_keyword("elif") { continue }
    if @eat_keyword("else") { return :branches(branches, @block_until("fi")) }
    @require_keyword("fi")
    return :branches(branches, [])
  }
}

fn Parser.require_word(edit self) -> Word {
  @skip_spaces()
  word = @word() else fail Unreadable {}
  @skip_spaces()
  word
}

fn Parser.cases(edit self) -> Form {
  _ = @require_word()
  @require_keyword("in")
  var arms = List<Arm>()
  loop {
    @skip_lines()
    if @eat_keyword("esac") { return :cases(arms) }
    _ = @eat("(")
    var patterns: List<Word> = [@require_word()]
    while @eat("|") { patterns.push(@require_word()) }
    @require_token(")")
    body = @block()
    falls_through = @eat(";;&") or @eat(";&")
    if not falls_through { _ = @eat(";;") }
    arms.push(Arm { body, falls_through, is_default: patterns.has(Word { parts: [:plain("*")] }) })
  }
}

fn Parser.for_loop(edit self, is_menu: Bool) -> Form {
  @skip_spaces()
  header = if @sees("((") { @counter() } else { @items(is_menu) }
  @skip_blanks()
  _ = @eat(";")
  @skip_lines()
  if @eat_keyword(`{`) { return :repeat(Loop { header, body: @block_until("}") }) }
  @require_keyword("do")
  :repeat(Loop { header, body: @block_until("done") })
}

fn Parser.counter(edit self) -> Header {
  first = @text[@at + 2..].trim_start()
  name = copy first[..first.skip(0, name_bytes)]
  @skip_group(has_comments: false)
  :counter(if is_name(name) { name } else { none })
}

fn Parser.items(edit self, is_menu: Bool) -> Header {
  variable = @require_word().source()
  var words: List<Word> = [Word { parts: [:quoted(""), :expansion("$@", true)] }]
  @skip_lines()
  if @eat_keyword("in") {
    words.clear()
    @skip_blanks()
    while @word() is some(word) {
      words.push(word)
      @skip_blanks()
    }
  }

  if is_menu { :menu(variable) } else { :items(variable, words) }
}

// A coprocess only has a name if it's a compound command.
fn Parser.coprocess(edit self) -> Form {
  @skip_spaces()
  start = @at
  if not @sees_opener() {
    @at += @keyword().size
    @skip_spaces()
    if not @sees_opener() { @at = start }
  }

  :background([@command()])
}

const not_in_function_names = ascii_set("=$'\"`\\")

fn Parser.function(edit self) -> Form? {
  start = @at
  has_keyword = @eat_keyword("function")
  @skip_spaces()
  name: Text = @keyword()
  @at += name.size
  @skip_spaces()
  after_name = @at
  var has_parentheses = @eat("(")
  @skip_spaces()
  has_parentheses = has_parentheses and @eat(")")
  if not has_parentheses { @at = after_name }

  is_valid_name = not name.is_empty() and name.find_in(not_in_function_names) is none
  if not (is_valid_name and (has_keyword or has_parentheses)) {
    @at = start
    return none
  }

  @skip_lines()
  :function(name, [@command()])
}
