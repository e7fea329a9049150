// How a script uses its functions' names, which says whether a variable may hold one.
import ./syntax { Command, Simple, Statement, Substitution }
import ./words { Word, without_prefix }

pub type FunctionNames {
  called: Set<Text> = Set(),     // by a command that has the name written out, or by a trap
  mentioned: Set<Text> = Set(),  // in a value, a loop's list or an argument
  defined: Set<Text> = Set(),
  pub readonly source_lines: Set<Int> = Set(),  // which have a `.` or a `source`
}

pub fn FunctionNames.new() -> FunctionNames { FunctionNames {} }

pub fn FunctionNames.add(edit self, statements: [Statement], documents: [List<Substitution>]) {
  for statement in statements { @add_all(statement.commands, within: "") }
  for document in documents {
    for inner in document { @add_all(inner.commands, within: "") }
  }
}

// A function that nothing calls by name may be there for the user to choose, as by `"$1"`. It
// wouldn't be given fixed arguments, so `$sudo mkdir out` doesn't bring in every unused helper.
pub fn FunctionNames.may_be_in_variable(self, name: Str, has_fixed_arguments: Bool) -> Bool {
  @mentioned.has(name) or not (@called.has(name) or has_fixed_arguments)
}

pub fn FunctionNames.defines(self, name: Str) -> Bool { @defined.has(name) }

// Whether a command whose name is a variable may change the shell's folder, as in `retry cd out`.
pub fn FunctionNames.has_folder_change(self) -> Bool {
  ["cd", "pushd", "popd"].any(name => @mentioned.has(name))
}

const name_enders = ascii_set(" \t\n=()\{},;&|'\"")

// An array or a default value may have names in it, but `$(name)` only calls one.
fn names_in(words: [Word]) -> List<Text> {
  words.flat_map(word => word.parts).flat_map(part => {
    text: Text = match part {
      :plain(text) | :quoted(text) => text
      :expansion(source, _) if source.starts_with("(") or source.starts_with(`${`) => source
      :expansion(_, _) | :token(_) => ""
    }

    text.replace(":-", " ").split_in(name_enders).map(name => "{name}")
  })
}

// `within` is the function that the command is in, whose calls to itself don't count.
fn FunctionNames.add_simple(edit self, simple: Simple, line: Int, within: Str) {
  @mentioned.extend(names_in(simple.assignments))
  name = simple.words.first()?.source() else return
  if name != within { @called.add(name) }
  if without_prefix(simple.words)[0].source() is "." | "source" { @source_lines.add(line) }
  match name[..] {
    "echo" | "printf" => {}
    "trap" => @called.extend(names_in(simple.words[1..]))
    else => @mentioned.extend(names_in(simple.words[1..]))
  }
}

fn FunctionNames.add_all(edit self, commands: [Command], within: Str) {
  for command in commands {
    for inner in command.substitutions { @add_all(inner.commands, within) }
    match command.form {
      :simple(simple) => @add_simple(simple, command.line, within)
      :pipeline(inner) | :chain(inner) | :background(inner) | :group(inner) | :subshell(inner) =>
        @add_all(inner, within)
      :branches(branches, otherwise) => {
        for branch in branches {
          @add_all(branch.condition, within)
          @add_all(branch.body, within)
        }

        @add_all(otherwise, within)
      }
      :cases(arms) => for arm in arms { @add_all(arm.body, within) }
      :repeat(repeat) => {
        if repeat.header is :condition(inner) { @add_all(inner, within) }
        if repeat.header is :items(_, words) { @mentioned.extend(names_in(words)) }
        @add_all(repeat.body, within)
      }
      :function(name, body) => {
        @defined.add(name)
        @add_all(body, name)
      }
    }
  }
}
