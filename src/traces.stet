// Finds items in a variable that was made from one, where only their names may be left.
import ./signature { file_name }

// A file's name without its folder and its extension, which is what a script tends to keep.
pub fn stem_of(item: Str) -> Str { file_name(item.trim_suffix("/")).cut_last('.').0 }

fn is_alphanumeric(byte: u8?) -> Bool { byte is some(c) and (c.is_letter() or c.is_digit()) }

// So that plot 1 isn't found in plot-12.pdf.
fn is_whole_word(text: [u8], start: Int, end: Int) -> Bool {
  not is_alphanumeric(text.get(start - 1)) and not is_alphanumeric(text.get(end))
}

pub fn has_token(text: Str, token: Str) -> Bool {
  if token.is_empty() { return false }
  for at in 0..=text.size - token.size {
    is_whole = is_whole_word(text, at, at + token.size)
    if is_whole and text.bytes[at..].starts_with(token) { return true }
  }

  false
}

// The items' stems that a trace has as a whole word, and not just inside a longer one.
pub fn stems_in(traces: [List<u8>], items: [Text]) -> Set<List<u8>> {
  var stems = Set<[u8]>(), sizes = Set<Size>(), found = Set<List<u8>>()
  for item in items {
    stem = stem_of(item)
    if stem.is_empty() { continue }
    stems.add(stem.bytes)
    sizes.add(stem.size)
  }

  longest_first = sizes.keys().sorted().reversed()
  for trace in traces {
    var covered = 0
    for start in 0..trace.size {
      size = longest_first.first_where(size => {
        end = start + size
        end <= trace.size and is_whole_word(trace, start, end) and stems.has(trace[start..end])
      }) else continue

      if start + size > covered { found.add(trace[start..start + size]) }
      covered = max(covered, start + size)
    }
  }

  found
}
