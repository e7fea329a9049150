// Which variables a simple command sets, and to what.
import ./mentions { changed_by, sum_size }
import ./parser { assigned_name }
import ./syntax { Simple }
import ./words { Part, Word, is_name, joined, unknown_part, without_prefix }

pub data Assignment { name: Text, value: Word }

// A call sets this name to its arguments, with an unquoted blank between each and the next.
pub const parameters = "@"

// A command that changes the shell's folder sets this name to all of its words.
pub const working_folder = "."

// `set -P` sets this name, and makes `cd` follow links.
pub const physical_option = "-P"

// What the script has declared. `conversions` has the options of the variables that change what
// they're given, and `locals` the variables of the innermost call.
pub data Scope { conversions: Map<Text, Text> = Map(), locals: Set<Text> = Set() }

const converting_options = ascii_set("ilnu")

fn unknown(name: Str) -> Assignment { Assignment { name, value: Word { parts: [unknown_part()] } } }

// Stands for something that's made from the parts, and isn't just their text.
fn made_from(parts: [Part]) -> Word {
  sources = parts.filter_map(part => if part is :expansion(source, _) { source } else { none })
  Word { parts: [:expansion("({sources.join(" ")})", false)] }
}

fn assignment_of(word: Word, scope: Scope) -> Assignment? {
  name = try assigned_name(word)
  equals = try word.parts.find_where(part => part is :plain(text) and text.has('='))
  :plain(text) = word.parts[equals] else panic("the sign is in plain text")
  (target, rest) = text.cut('=')
  var value = Word { parts: copy word.parts[equals..] }
  value.parts[0] = :plain(rest else "")

  // `+=` keeps the old text, and setting one element keeps the others.
  if target != name { value.parts.insert(0, :expansion("${name}", false)) }
  options = scope.conversions.get(name) else ""
  if options.has('n') or (options.has('i') and value.variable() is none) { return unknown(name) }
  is_element = target.trim_suffix("+") != name
  if is_element or options.has('l') or options.has('u') { value = made_from(value.parts) }
  Assignment { name, value }
}

fn sums_in(simple: Simple) -> List<Text> {
  var sums: List<Text> = [simple.sum]
  is_let = simple.words.first()?.source() == "let"
  for word in simple.assignments + simple.words {
    if is_let { sums.push(word.source()) }
    for part in word.parts {
      if part is :expansion(source, _) and sum_size(source) is not none { sums.push(source) }
    }
  }

  sums
}

// The shell takes the quotes off `"name=text"` before it declares it.
fn with_plain_name(take word: Word) -> Word {
  if word.parts[0] is :quoted(text) and text.cut('=') is (name, some(rest)) {
    return Word { parts: List<Part>() + [:plain("{name}="), :quoted(rest)] + word.parts[1..] }
  }

  word
}

fn declare(operands: [Word], is_local: Bool, edit scope: Scope) -> List<Assignment> {
  options = operands.map(word => word.source()).filter(text => text.starts_with("-")).join("")
  operands.filter_map(operand => {
    word = with_plain_name(operand)
    name: Text = assigned_name(word) else word.source()
    if is_local and not options.has('g') { scope.locals.add(name) }
    if options.find_in(converting_options) is not none { scope.conversions[name] = options }
    assignment_of(word, scope)
  })
}

fn names_among(operands: [Word]) -> List<Text> {
  operands.map(word => word.source()).filter(text => is_name(text))
}

fn set_by(builtin: Str, operands: [Word], edit scope: Scope) -> List<Assignment> {
  first = operands.first() else return []
  match builtin {
    "local" | "declare" | "typeset" => declare(operands, is_local: true, edit scope)
    "export" | "readonly" => declare(operands, is_local: false, edit scope)
    "read" | "mapfile" | "readarray" | "getopts" => names_among(operands).map(name => unknown(name))
    "printf" if first.source() == "-v" =>
      names_among(operands.first_items(2)).map(name => unknown(name))
    "unset" => {
      // Without IFS, words are split as usual.
      names = names_among(operands).filter(name => name != "IFS")
      names.map(name => Assignment { name, value: Word { parts: [] } })
    }
    "set"
        if first.source().get(0) is not some('-' | '+')
          or operands.any(word => word.source() == "--") => {
      [Assignment { name: parameters, value: Word { parts: [:expansion("$_", true)] } }]
    }
    else => []
  }
}

// Those that are written before the command's name, if it has one.
pub fn leading_assignments(simple: Simple, scope: Scope) -> List<Assignment> {
  simple.assignments.filter_map(word => assignment_of(word, scope))
}

// What the command does to the shell's folder, or to how that changes.
fn folder_changes(simple: Simple) -> List<Assignment> {
  words = without_prefix(simple.words)
  match words[0].source()[..] {
    "cd" | "chdir" | "pushd" | "popd" => [
      Assignment { name: working_folder, value: joined(simple.assignments + simple.words) },
    ]
    "set" if words.any(word => word.source().has('P') or word.source() == "physical") => [
      unknown(physical_option),
    ]
    else => []
  }
}

// Those that outlast the command.
pub fn assignments_of(simple: Simple, edit scope: Scope) -> List<Assignment> {
  counted = sums_in(simple).flat_map(sum => changed_by(sum)).map(name => unknown(name))
  first = simple.words.first() else return counted + leading_assignments(simple, scope)
  counted + set_by(first.source(), simple.words[1..], edit scope) + folder_changes(simple)
}

pub fn passing(arguments: [Word]) -> Assignment {
  Assignment { name: parameters, value: joined(arguments) }
}

// Whether the word may turn into a variable's name, with or without a value.
fn may_hide_name(word: Word) -> Bool {
  for piece in word.pieces() {
    :text(text) = piece else return true
    if not is_name(text) { return false }
  }

  false
}

// Whether the command may set variables that `assignments_of` doesn't give.
pub fn hides_assignments(simple: Simple) -> Bool {
  words = without_prefix(simple.words)
  name = words.first()?.source() else return false

  // dash keeps what's set before a special builtin.
  is_special =
    name is ":" | "eval" | "exec" | "export" | "readonly" | "set" | "shift" | "trap" | "unset"
  if is_special and not simple.assignments.is_empty() { return true }
  names = match name[..] {
    "local" | "declare" | "typeset" => {
      if words.any(word => word.source().starts_with("-") and word.source().has('n')) {
        return true
      }

      words[1..]
    }
    "export" | "readonly" | "unset" | "read" | "mapfile" | "readarray" => words[1..]
    "printf" if words.get(1)?.source() == "-v" => words[2..].first_items(1)
    else => return false
  }

  words.size < simple.words.size or names.any(may_hide_name)
}
