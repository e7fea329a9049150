// What a process's arguments and files show of a variable's value.
import ./outline { Step }
import ./processes { Process }
import ./redirections { last_name }
import ./signature { file_name, readings_of }
import ./words { Piece, Word }

// `values` seem to be the variable's own, and `traces` were made from it.
pub data Clues { values: List<Text> = [], traces: List<Text> = [] }

// What `text` has in each gap. A doubtful split gives more to the gap on the left, which suits a
// folder and a name.
fn fillings(pieces: [Piece], text: Str) -> List<(Text?, Text)>? {
  var found = List<(Text?, Text)>(), rest = text
  for at, piece in reverse pieces {
    match piece {
      :text(known) => rest = try rest.strip_suffix(known)
      :gap(expansion) => {
        variable = if expansion is some(part) { Word { parts: [part] }.variable() } else { none }
        var start = 0
        if at > 0 {
          :text(known) = pieces[at - 1] else return none
          start = if at == 1 { known.size } else { try end_of_last(rest, known) }
          if at == 1 and not rest.starts_with(known) { return none }
        }

        found.push((variable, rest[start..]))
        rest = rest[..start]
      }
    }
  }

  found
}

fn end_of_last(text: Str, part: Str) -> Size? {
  for end in reverse part.size..=text.size {
    if text.bytes[..end].ends_with(part) { return end }
  }

  none
}

// The argument that a word became, unless words that can split are on both sides of it.
fn argument_for(words: [Word], at: Size, arguments: [Text]) -> Str? {
  is_fixed_before = words[..at].all(word => word.is_one_argument())
  if words.size == arguments.size or is_fixed_before { return try arguments.get(at) }
  is_fixed_after = words[at + 1..].all(word => word.is_one_argument())
  if is_fixed_after { try arguments.get(arguments.size - words.size + at) } else { none }
}

fn Clues.add(edit self, step: Step, variable: Str, pieces: [Piece], text: Str) {
  filled = fillings(pieces, text) else return @traces.push(text)
  for (name, value) in filled {
    origin = step.origins.of_variable(name else {
      @traces.push(value)
      continue
    })

    if not origin.sources.has(variable) { continue }
    if origin.is_copy { @values.push(value) } else { @traces.push(value) }
  }
}

pub fn clues_to(variable: Str, step: Step, process: Process) -> Clues {
  var clues = Clues {}
  :program(signatures) = step.kind else return clues
  :program(arguments) = process.role else return clues
  readings = readings_of(arguments)
  for signature in signatures {
    reading = readings.first_where(reading => signature.accepts(reading)) else continue
    for at, word in signature.words {
      if not step.origins.of_word(word).sources.has(variable) { continue }
      argument = argument_for(signature.words, at, reading.arguments) else continue
      clues.add(step, variable, word.pieces(), argument)
    }
  }

  for file in process.descriptors {
    some(:file(word)) = step.streams.get(file.number) else continue
    path = file.path else continue
    if not step.origins.of_word(word).sources.has(variable) { continue }
    clues.add(step, variable, last_name(word.pieces()), file_name(path))
  }

  clues
}
