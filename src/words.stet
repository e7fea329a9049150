// A word of a shell command, and what can be said about its value without expanding it.
import ./pattern { Pattern }
import ./template { Token }

pub type Part =
  | plain(Text)  // unquoted, so it may have a glob, braces or a tilde
  | quoted(Text)
  | expansion(source: Text, can_split: Bool)  // such as `$name` or `$(date)`, as it's written
  | token(Token)  // what's known of an expansion, once it has been traced to a loop's item

pub fn Part.can_split(self) -> Bool {
  self is :expansion(_, true) | :token(:gap(_, true) | :split | :text_or_split(_))
}

// Stands for any text.
pub fn unknown_part() -> Part { :expansion("$_", false) }

pub data Word { parts: List<Part> }

// The parser never leaves an unquoted blank in a word, so one can stand between words.
pub fn blank() -> Part { :plain(" ") }

pub fn joined(words: [Word]) -> Word {
  Word { parts: words.map(word => word.parts).join([blank()]) }
}

// The words that were joined.
pub fn Word.split(self) -> List<Word> {
  @parts
    .split_where(part => part == blank())
    .filter_map(parts => if parts.is_empty() { none } else { Word { parts } })
}

// A gap has the expansion that fills it. A glob, braces or a tilde has none.
pub type Piece = text(Text) | gap(expansion: Part?)

pub const name_bytes = ascii_set_where(c => c is 'a'..='z' | 'A'..='Z' | '0'..='9' | '_')

pub fn is_name(text: Str) -> Bool {
  not text.is_empty() and text.skip(0, name_bytes) == text.size
}

const glob_bytes = ascii_set(`*?[{`)

// Whether the shell may replace the word with file names, or with a list in braces.
pub fn Word.is_glob(self) -> Bool {
  @parts.any(
    part => part is :plain(text)
      and text != "["
      and text != `{}`
      and text.find_in(glob_bytes) is not none
  ) or (@parts.size > 1 and @parts.has(:plain("[")))
}

pub fn Word.is_one_argument(self) -> Bool {
  not @is_glob() and not @parts.any(part => part.can_split())
}

pub fn variable_of(source: Str) -> Text? {
  rest = try source.strip_prefix("$")
  name = rest.strip_prefix("\{")?.strip_suffix("}") else rest
  if is_name(name) { name } else { none }
}

fn add_piece(edit pieces: List<Piece>, take piece: Piece) {
  if piece is :text(more) {
    if more.is_empty() { return }
    if edit pieces.last() is some(:text(text)) { return text.add(more) }
  }

  if piece is :gap(none) and pieces.last() is some(:gap(none)) { return }

  pieces.push(piece)
}

fn add_unquoted(edit pieces: List<Piece>, text: Str) {
  var is_user_name = false
  for c in text.chars {
    is_user_name = c == '~' or (is_user_name and c is not '/' | ':')
    add_piece(edit pieces, if is_user_name or c is '*' | '?' { :gap(none) } else { :text("{c}") })
  }
}

const openers = ascii_set(`[{`)

// The text that the word's value must have, and the gaps in it. Everything from its first bracket
// or brace to its last is left open, even across quotes, as in `{a,"b c"}`.
pub fn Word.pieces(self) -> List<Piece> {
  last_closer = @parts.find_last_where(part => part is :plain(text) and closer_in(text) is not none)
  var pieces = List<Piece>(), is_in_brackets = false
  for i, part in @parts {
    match part {
      :quoted(text) => if not is_in_brackets { add_piece(edit pieces, :text(text)) }
      :expansion(_, _) | :token(_) => {
        pieces.push(:gap(part))
        if is_in_brackets { pieces.push(:gap(none)) }
      }
      :plain(text) => {
        if not is_in_brackets
            and text != `{}`
            and text.find_in(openers) is some(opener)
            and last_closer is some(last)
            and (i < last or (i == last and closer_in(text[opener..]) is not none)) {
          add_unquoted(edit pieces, text[..opener])
          pieces.push(:gap(none))
          is_in_brackets = true
        }

        if not is_in_brackets {
          add_unquoted(edit pieces, text)
        } else if last_closer == i and closer_in(text) is some(closer) {
          add_unquoted(edit pieces, text[closer + 1..])
          is_in_brackets = false
        }
      }
    }
  }

  pieces
}

fn closer_in(text: Str) -> Size? { text.bytes.find_last_where(c => c is ']' | '}') }

// The word's value, if nothing in it is expanded.
pub fn Word.literal(self) -> Text? {
  match @pieces()[..] {
    [] => ""
    [:text(text)] => text
    else => none
  }
}

// The variable that the word is a copy of, as for `"$plot"`.
pub fn Word.variable(self) -> Text? {
  [:gap(some(:expansion(source, _)))] = @pieces()[..] else return none
  variable_of(source)
}

pub fn has_text(pieces: [Piece]) -> Bool { pieces.any(piece => piece is :text(_)) }

pub fn add_pieces(edit pattern: Pattern, pieces: [Piece]) {
  for piece in pieces {
    match piece {
      :text(text) => pattern.add_text(text)
      :gap(_) => pattern.add_gap()
    }
  }
}

// The word without its quotes, and with each expansion as it's written.
pub fn Word.source(self) -> Text {
  @parts
    .map(part => match part {
      :plain(text) | :quoted(text) | :expansion(text, _) => text
      :token(_) => "$_"
    })
    .join("")
}
