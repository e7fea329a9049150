// Which variables a simple command sets, and to what.
import ./mentions { changed_by, sum_size }
import ./parser { assigned_name }
import ./syntax { Simple }
import ./words { Part, Word, unknown_part }

pub data Assignment { name: Text, value: Word }

// The options of the variables that were declared to convert what they're given.
pub type Conversions = Map<Text, Text>

const converting_options = ascii_set("ilnu")

fn unknown(name: Str) -> Assignment { Assignment { name, value: Word { parts: [unknown_part()] } } }

// Stands for something that's made from the parts, and isn't just their text.
fn made_from(parts: [Part]) -> Word {
  sources = parts.filter_map(part => if part is :expansion(source, _) { source } else { none })
  Word { parts: [:expansion("({sources.join(" ")})", false)] }
}

fn assignment_of(word: Word, conversions: Conversions) -> Assignment? {
  name = try assigned_name(word)
  equals = try word.parts.find_where(part => part is :plain(text) and text.has('='))
  :plain(text) = word.parts[equals] else panic("the sign is in plain text")
  (target, rest) = text.cut('=')
  var value = Word { parts: copy word.parts[equals..] }
  value.parts[0] = :plain(rest else "")

  // `+=` keeps the old text, and setting one element keeps the others.
  if target != name { value.parts.insert(0, :expansion("${name}", false)) }
  options = conversions.get(name) else ""
  if options.has('n') or (options.has('i') and value.variable() is none) { return unknown(name) }
  is_element = target.trim_suffix("+") != name
  if is_element or options.has('l') or options.has('u') { value = made_from(value.parts) }
  Assignment { name, value }
}

fn sums_in(simple: Simple) -> List<Text> {
  var sums: List<Text> = [simple.sum]
  is_let = simple.words.first()?.source() == "let"
  for word in simple.assignments + simple.words {
    if is_let { sums.push(word.source()) }
    for part in word.parts {
      if part is :expansion(source, _) and sum_size(source) is not none { sums.push(source) }
    }
  }

  sums
}

fn declare(operands: [Word], edit conversions: Conversions) -> List<Assignment> {
  options = operands.map(word => word.source()).filter(text => text.starts_with("-")).join("")
  if options.find_in(converting_options) is not none {
    for word in operands {
      conversions[assigned_name(word) else word.source()] = options
    }
  }

  operands.filter_map(word => assignment_of(word, conversions))
}

pub fn assignments_of(simple: Simple, edit conversions: Conversions) -> List<Assignment> {
  counted = sums_in(simple).flat_map(sum => changed_by(sum)).map(name => unknown(name))
  first = simple.words.first()
    else return counted + simple.assignments.filter_map(word => assignment_of(word, conversions))

  is_declaration = first.source() is "local" | "declare" | "typeset" | "export" | "readonly"
  if is_declaration { counted + declare(simple.words[1..], edit conversions) } else { counted }
}
