// A word of a shell command, and what can be said about its value without expanding it.
import ./pattern { Pattern }
import ./template { Content, Token }

pub type Part =
  | plain(Text)  // unquoted, so it may have a glob, braces or a tilde
  | quoted(Text)
  | expansion(source: Text, can_split: Bool)  // such as `$name` or `$(date)`, as it's written
  | token(Token)  // what's known of an expansion, once it has been traced to a loop's item

pub fn Part.can_split(self) -> Bool {
  self is :expansion(_, true) | :token(:gap(_, true) | :split | :text_or_split(_))
}

// Stands for any text.
pub fn unknown_part() -> Part { :expansion("$_", false) }

pub data Word { parts: List<Part> }

// The parser never leaves an unquoted blank in a word, so one can stand between words.
pub fn blank() -> Part { :plain(" ") }

pub fn joined(words: [Word]) -> Word {
  Word { parts: words.map(word => word.parts).join([blank()]) }
}

// The words that were joined.
pub fn Word.split(self) -> List<Word> {
  @parts
    .split_where(part => part == blank())
    .filter_map(parts => if parts.is_empty() { none } else { Word { parts } })
}

// A gap has the expansion that fills it. A glob, braces or a tilde has none.
pub type Piece = text(Text) | gap(expansion: Part?)

// What each expansion holds, by its source, and what the item and its traces are.
pub spec data Values { expansions: Map<Text, List<u8>>, contents: Map<Content, List<u8>> }

pub spec fn Values.of_part(self, part: Part) -> [u8] {
  match part {
    :plain(text) | :quoted(text) | :token(:text(text) | :text_or_split(text)) => text.bytes
    :expansion(source, _) => @expansions.get(source) else []
    :token(:gap(content, _)) => @contents.get(content) else []
    :token(:split) => []
    :token(:slash) => ['/']
  }
}

// The text that the parts become, if nothing in it is split or taken for a glob.
pub spec fn Values.of(self, parts: [Part]) -> [u8] { parts.flat_map(part => @of_part(part)) }

pub spec fn Values.of_piece(self, piece: Piece) -> [u8] {
  match piece {
    :text(text) => text.bytes
    :gap(some(part)) => @of_part(part)
    :gap(none) => []
  }
}

pub spec fn Values.of_pieces(self, pieces: [Piece]) -> [u8] {
  pieces.flat_map(piece => @of_piece(piece))
}

// Whether there's no text that the shell could take for a glob, braces or a tilde.
pub spec fn is_quoted(parts: [Part]) -> Bool {
  every part in parts { part is not :plain(_) }
}

pub spec fn has_only_expansions(pieces: [Piece]) -> Bool {
  every piece in pieces { piece is :text(_) | :gap(some(:expansion(_, _) | :token(_))) }
}

pub const name_bytes = ascii_set_where(c => c is 'a'..='z' | 'A'..='Z' | '0'..='9' | '_')

pub fn is_name(text: Str) -> Bool {
  not text.is_empty() and text.skip(0, name_bytes) == text.size
}

const glob_bytes = ascii_set(`*?[{`)

// Whether the shell may replace the word with file names, or with a list in braces.
pub fn Word.is_glob(self) -> Bool {
  @parts.any(
    part => part is :plain(text)
      and text != "["
      and text != `{}`
      and text.find_in(glob_bytes) is not none
  ) or (@parts.size > 1 and @parts.has(:plain("[")))
}

pub fn Word.is_one_argument(self) -> Bool {
  not @is_glob() and not @parts.any(part => part.can_split())
}

pub fn variable_of(source: Str) -> Text? {
  rest = try source.strip_prefix("$")
  name = rest.strip_prefix("\{")?.strip_suffix("}") else rest
  if is_name(name) { name } else { none }
}

// The variable in `${name:-default}` or `${name:?message}`, which is its value once it's set.
pub fn checked_variable_of(source: Str) -> Text? {
  rest = try source.strip_prefix(`${`)
  end = rest.skip(0, name_bytes)
  is_checked = end > 0 and rest[end..].trim_prefix(":").get(0) is some('-' | '=' | '?')
  if is_checked { rest[..end] } else { none }
}

fn add_piece(edit pieces: List<Piece>, take piece: Piece) {
  claim if old piece is :text(more) {
    every values: Values {
      values.of_pieces(pieces) == values.of_pieces(old pieces) + more.bytes
    }
  }

  claim if old piece is :text(_) and has_only_expansions(old pieces) { has_only_expansions(pieces) }

  if piece is :text(more) {
    if more.is_empty() { return }
    if edit pieces.last() is some(:text(text)) { return text.add(more) }
  }

  if piece is :gap(none) and pieces.last() is some(:gap(none)) { return }

  pieces.push(piece)
}

fn add_unquoted(edit pieces: List<Piece>, text: Str) {
  var is_user_name = false
  for c in text.chars {
    is_user_name = c == '~' or (is_user_name and c is not '/' | ':')
    add_piece(edit pieces, if is_user_name or c is '*' | '?' { :gap(none) } else { :text("{c}") })
  }
}

const openers = ascii_set(`[{`)

// The text that the word's value must have, and the gaps in it. Everything from its first bracket
// or brace to its last is left open, even across quotes, as in `{a,"b c"}`.
pub fn Word.pieces(self) -> List<Piece> {
  claim if is_quoted(@parts) {
    has_only_expansions(result)
      and every values: Values { values.of_pieces(result) == values.of(@parts) }
  }

  last_closer = @parts.find_last_where(part => part is :plain(text) and closer_in(text) is not none)
  var pieces = List<Piece>(), is_in_brackets = false
  for i, part in @parts {
    invariant if is_quoted(@parts) {
      not is_in_brackets
        and has_only_expansions(pieces)
        and every values: Values { values.of_pieces(pieces) == values.of(@parts[..i]) }
    }

    match part {
      :quoted(text) => if not is_in_brackets { add_piece(edit pieces, :text(text)) }
      :expansion(_, _) | :token(_) => {
        pieces.push(:gap(part))
        if is_in_brackets { pieces.push(:gap(none)) }
      }
      :plain(text) => {
        if not is_in_brackets
            and text != `{}`
            and text.find_in(openers) is some(opener)
            and last_closer is some(last)
            and (i < last or (i == last and closer_in(text[opener..]) is not none)) {
          add_unquoted(edit pieces, text[..opener])
          pieces.push(:gap(none))
          is_in_brackets = true
        }

        if not is_in_brackets {
          add_unquoted(edit pieces, text)
        } else if last_closer == i and closer_in(text) is some(closer) {
          add_unquoted(edit pieces, text[closer + 1..])
          is_in_brackets = false
        }
      }
    }
  }

  pieces
}

fn closer_in(text: Str) -> Size? { text.bytes.find_last_where(c => c is ']' | '}') }

// The word's value, if nothing in it is expanded.
pub fn Word.literal(self) -> Text? {
  match @pieces()[..] {
    [] => ""
    [:text(text)] => text
    else => none
  }
}

// The variable that the word is a copy of, as for `"$plot"`.
pub fn Word.variable(self) -> Text? {
  [:gap(some(:expansion(source, _)))] = @pieces()[..] else return none
  variable_of(source)
}

pub fn Word.is_parameter(self) -> Bool {
  @source() is "$@" | "$*" | `${@}` or @variable()?.to_int() is not none
}

pub fn has_text(pieces: [Piece]) -> Bool { pieces.any(piece => piece is :text(_)) }

pub fn add_pieces(edit pattern: Pattern, pieces: [Piece]) {
  for piece in pieces {
    match piece {
      :text(text) => pattern.add_text(text)
      :gap(_) => pattern.add_gap()
    }
  }
}

// The word without its quotes, and with each expansion as it's written.
pub fn Word.source(self) -> Text {
  @parts
    .map(part => match part {
      :plain(text) | :quoted(text) | :expansion(text, _) => text
      :token(_) => "$_"
    })
    .join("")
}

// Drops a word that only changes how the name after it is run. `command -v` runs nothing.
pub fn without_prefix(words: [Word]) -> [Word] {
  [first, second, ..] = words else return words
  is_prefix = first.literal() is some("builtin" | "command" | "time")
  if is_prefix and second.literal() is not some("-v" | "-V") { words[1..] } else { words }
}
