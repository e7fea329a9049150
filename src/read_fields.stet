// What `read` puts in its variables, given a line.

pub const default_separators = " \t\n"
pub const blanks = ascii_set(default_separators)

// Splits as IFS says. The last variable takes what's left.
fn fields_of(line: Str, separators: Str, count: Size) -> List<Text> {
  var rest = without_blanks(line, separators), fields = List<Text>()
  for at in 0..count {
    end = rest.bytes.find_where(c => c < 128 and separators.bytes.has(c)) else rest.size
    var next = without_blanks(rest[end..], separators)
    if next.get(0) is some(c) and c < 128 and separators.bytes.has(c) {
      next = without_blanks(next[1..], separators)
    }

    fields.push(if at == count - 1 and not next.is_empty() { rest } else { rest[..end] })
    rest = next
  }

  fields
}

fn without_blanks(text: Str, separators: Str) -> Str {
  start = text.bytes.find_where(c => not is_blank_in(separators, c)) else return ""
  text[start..=text.bytes.find_last_where(c => not is_blank_in(separators, c)) else start]
}

fn is_blank_in(separators: Str, c: u8) -> Bool {
  c is ' ' | '\t' | '\n' and separators.bytes.has(c)
}

// What a script is taken to have in IFS, where its value isn't known.
pub const separator_bytes = ascii_set_where(c => not c.is_letter() and not c.is_digit())

fn guessed_separators(line: Str) -> List<Text> {
  var guesses: List<Text> = [default_separators, ""]
  for c in Set.of(line.bytes.filter(c => separator_bytes.has(c))) {
    for others in ["", "\r", " \t\r"] { guesses.push("{Char(c)}{others}") }
  }

  guesses
}

// Each way that the line may have been split. Without -r, `read` takes its backslashes out.
pub fn splits_of(line: Str, separators: Text?, count: Size) -> List<List<Text>> {
  choices: List<Text> = if separators is some(known) { [known] } else { guessed_separators(line) }
  var splits = List<List<Text>>()
  for choice in choices {
    splits.push_unique(fields_of(line, choice, count))
    splits.push_unique(fields_of(line.replace(`\`, ""), choice, count))
  }

  splits
}

test fields_of {
  "  7  semi  é ", " \t", 2 => ["7", "semi  é"]
  " 7 ", "", 1              => [" 7 "]
  "7,,semi", ",", 4         => ["7", "", "semi", ""]
  "7 , semi,", ", ", 2      => ["7", "semi"]
  "7,semi,", ",", 1         => ["7,semi,"]
}
