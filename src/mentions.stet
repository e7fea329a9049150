// Which variables an expansion or a sum uses, going by how it's written.
import ./words { name_bytes }

// A variable whose text may be left in an expansion's value. If it's an array, `index` has the
// other names that pick the element.
pub data Mention { name: Text, index: List<Text> }

// The place after the bracket that closes the one at `start`.
fn group_end(text: [u8], start: Size) -> Size {
  var depth = 0
  for at in start..text.size {
    if text[at] is '(' | '[' | '{' { depth += 1 }
    if text[at] is ')' | ']' | '}' { depth -= 1 }
    if depth == 0 { return at + 1 }
  }

  text.size
}

// Where each name starts and ends.
fn names_in(text: Str) -> List<(Size, Size)> {
  var names = List<(Size, Size)>(), end = 0
  while text[end..].find_in(name_bytes) is some(skipped) {
    start = end + skipped
    end = text.skip(start, name_bytes)
    if not text[start].is_digit() or text[..start].ends_with("$") { names.push((start, end)) }
  }

  names
}

// The size of the arithmetic that `text` starts with, as in `$((n + 1))`.
pub fn sum_size(text: Str) -> Size? {
  if not text.starts_with("$((") and not text.starts_with("$[") { return none }
  size = group_end(text, 1)
  if text[..size].ends_with("))") or text[1] == '[' { size } else { none }
}

// Leaves out the variables that only count: those in arithmetic, an index or an offset.
pub fn mentions_in(source: Str) -> List<Mention> {
  var mentions = List<Mention>(), rest = source
  while rest.find('$') is some(dollar) {
    rest = rest[dollar..]
    if sum_size(rest) is some(size) {
      rest = rest[size..]
      continue
    }

    is_braced = rest.starts_with(`${`)
    start = if is_braced { 2 } else { 1 }
    name_end = rest.skip(start, name_bytes)
    var end = if is_braced and rest.get(name_end) is some('@' | '*') {
      name_end + 1
    } else {
      name_end
    }

    is_element = is_braced and rest.get(end) == '['
    if is_element { end = group_end(rest, end) }
    has_offset = rest.get(end) == ':' and rest.get(end + 1) is not some('-' | '=' | '?' | '+')
    if is_braced and has_offset { end = group_end(rest, 1) }

    name = rest[start..name_end]
    index = if is_element { rest[name_end..end] } else { "" }
    others = names_in(index).map(((from, to)) => "{index[from..to]}").filter(other => other != name)
    mentions.push(Mention { name, index: others })
    rest = rest[end..]
  }

  mentions
}

const changing_operators: List<Text> = [
  "++", "--", "=", "+=", "-=", "*=", "/=", "%=", "&=", "|=", "^=", "<<=", ">>=",
]

// The variables that arithmetic sets.
pub fn changed_by(sum: Str) -> List<Text> {
  names_in(sum).filter_map(((start, end)) => {
    (before, after) = (sum[..start].trim_end(), sum[end..].trim_start())
    is_changed = before.ends_with("++")
      or before.ends_with("--")
      or (changing_operators.any(operator => after.starts_with(operator))
        and not after.starts_with("=="))
    if is_changed { "{sum[start..end]}" } else { none }
  })
}
