// What the shell does to text on its way into a variable, and on its way out.
//
// A variable's text is a word in which everything is quoted. The parameters are a call's words as
// they were written, joined by blanks.
import ./read_fields { blanks, separator_bytes }
import ./words { Part, Values, Word, blank, is_quoted, joined, unknown_part }

// Where a word is, which says what becomes of an unquoted variable in it.
pub type Position =
  | value      // of an assignment, where quotes make no difference
  | file       // of a redirection, where it can be a glob
  | arguments  // where it's split too

fn with_splitting(part: Part, can_split: Bool) -> Part {
  match part {
    :expansion(source, _) => :expansion(source, can_split)
    :token(:gap(content, _)) => :token(:gap(content, can_split))
    else => part
  }
}

// Whether `text` stays inside one argument, and has the same value as `parts` whatever the
// variables hold.
pub spec fn is_text_of(text: [Part], parts: [Part]) -> Bool {
  is_quoted(text)
    and (every part in text { not part.can_split() })
    and every values: Values { values.of(text) == values.of(parts) }
}

// What a word becomes, taken as one piece of text.
pub fn as_text(word: Word) -> Word {
  claim if is_quoted(word.parts) { is_text_of(result.parts, word.parts) }

  pieces = word.pieces()
  parts: List<Part> = pieces.map(piece => match piece {
    :text(text) | :gap(some(:token(:text_or_split(text)))) => :quoted(text)
    :gap(some(:token(:split))) => :quoted("")
    :gap(some(part)) => with_splitting(part, false)
    :gap(none) => unknown_part()
  })

  prove every values: Values {
    if is_quoted(word.parts) { values.of(parts) == values.of_pieces(pieces) }
  } by {
    flat_map_same(parts, part => values.of_part(part), pieces, piece => values.of_piece(piece))
  }

  Word { parts }
}

// An assignment expands a tilde, but not a glob or braces.
pub fn assigned_text(value: Word) -> Word {
  claim if not value.parts.any(part => part is :plain(text) and text.has('~')) {
    is_text_of(result.parts, value.parts)
  }

  as_text(Word {
    parts: value.parts.map(part => {
      if part is :plain(text) and not text.has('~') { :quoted(text) } else { part }
    }),
  })
}

fn split_text(text: Str, sets_separators: Bool) -> List<Part> {
  if not sets_separators {
    fields = text.split_in(blanks).map(field => {
      if field.is_empty() { List<Part>() } else { [:plain(field)] }
    })

    return fields.join([blank()])
  }

  Word { parts: [:plain(text)] }.pieces().flat_map(piece => {
    :text(known) = piece else return List<Part>() + [:plain("*")]
    known.char_list().map(c => {
      letter = "{c}"
      is_separator = letter.size == 1 and separator_bytes.has(letter[0])
      if is_separator { :token(:text_or_split(letter)) } else { :quoted(letter) }
    })
  })
}

// Whether it's an expansion that the shell neither splits nor takes for a glob.
pub spec fn is_kept_whole(part: Part, position: Position) -> Bool {
  :expansion(source, can_split) = part else return false
  position is :value or (not can_split and source is not "$@" | `${@}`)
}

// What stands in for the last of `parts`, which is an expansion with this value.
pub fn placed(value: Word, parts: [Part], position: Position, sets_separators: Bool) -> List<Part> {
  claim if is_quoted(value.parts) and parts.last() is some(part) and is_kept_whole(part, position) {
    is_text_of(result, value.parts)
  }

  some(:expansion(source, can_split)) = parts.last() else panic("there's no expansion to replace")

  // The parser lets "$@" split even in quotes, so only the part before it shows them.
  is_each = source is "$@" | `${@}` and parts.get(parts.size - 2) is some(:quoted(_))
  if is_each and position is :arguments {
    arguments = value.split()
    return if arguments.is_empty() { [:token(:split)] } else { joined(arguments).parts }
  }

  // "$*" has the first character of IFS between the parameters.
  between = if sets_separators { unknown_part() } else { blank() }
  text =
    as_text(Word { parts: value.parts.map(part => if part == blank() { between } else { part }) })
  if is_each or not can_split or position is :value { return text.parts }
  text.parts.flat_map(part => match part {
    :quoted(known) if position is :arguments => split_text(known, sets_separators)
    :quoted(known) => [:plain(known)]
    else => [with_splitting(part, true)]
  })
}
