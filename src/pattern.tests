// A star stands for a gap.
fn pattern_of(text: Str) -> Pattern {
  var pattern = Pattern.new()
  for c in text.chars {
    if c == '*' { pattern.add_gap() } else { pattern.add_text("{c}") }
  }

  pattern
}

expect pattern_of("plot-*.dwg").matches("plot-07.dwg")
expect not pattern_of("plot-*.dwg").matches("plot-07.pdf")
expect not pattern_of("ab*ba").matches("aba")

fn matches_slowly(pattern: Str, text: Str) -> Bool {
  if pattern.is_empty() { return text.is_empty() }
  if pattern[0] == '*' {
    return matches_slowly(pattern[1..], text)
      or (not text.is_empty() and matches_slowly(pattern, text[1..]))
  }

  text.starts_with(pattern[..1]) and matches_slowly(pattern[1..], text[1..])
}

test "agrees with trying every way to fill the gaps" {
  pattern = [0; 5].map(_ => each("", "a", "b", "*")).join("")
  for text in ["", "a", "b", "aa", "ab", "ba", "aba", "abab", "bbaab", "aabaa"] {
    expect pattern_of(pattern).matches(text) == matches_slowly(pattern, text)
  }
}
