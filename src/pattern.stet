// Known text with gaps in it. A gap stands for something that only the running shell knows, such
// as a variable's value, and so it matches anything.

// There's a gap between each segment and the next.
pub type Pattern { segments: List<Text> = [""] }
  claim @segments.size > 0

pub fn Pattern.new() -> Pattern { Pattern {} }

pub fn Pattern.add_text(edit self, text: Str) { @segments[@segments.size - 1].add(text) }

pub fn Pattern.add_gap(edit self) { @segments.push("") }

spec fn is_at(text: [u8], at: Int, segment: [u8]) -> Bool {
  0 <= at and at + segment.size <= text.size and text[at..at + segment.size] == segment
}

// Whether `text` is the pattern with its gaps filled in, given where each segment starts in it.
pub spec fn Pattern.is_filled_as(self, text: [u8], starts: [Int]) -> Bool {
  last = @segments.size - 1
  starts.size == @segments.size
    and starts[0] == 0
    and starts[last] + @segments[last].size == text.size
    and (every i in 0..=last { is_at(text, starts[i], @segments[i].bytes) })
    and (every i in 0..last { starts[i] + @segments[i].size <= starts[i + 1] })
}

pub fn Pattern.matches(self, text: [u8]) -> Bool {
  // No way of filling the gaps makes the match fail.
  claim every starts: [Int] {
    if @is_filled_as(text, starts) { result }
  }

  // And nothing else matches.
  claim if result {
    any starts: [Int] { @is_filled_as(text, starts) }
  }

  last = @segments.size - 1
  prove if last == 0 and text == @segments[0].bytes { @is_filled_as(text, [0]) }
  if last == 0 { return text == @segments[0].bytes }
  if not text.starts_with(@segments[0]) { return false }

  // Taking the earliest place for each segment leaves the most room for the others.
  var at = @segments[0].size
  spec var found: List<Int> = [0]
  for i in 1..last {
    invariant found.size == i and found[0] == 0 and at == found[i - 1] + @segments[i - 1].size
    invariant every j in 0..i { is_at(text, found[j], @segments[j].bytes) }
    invariant every starts: [Int] {
      if @is_filled_as(text, starts) { at <= starts[i] }
    }

    at = find_end(text, at, @segments[i].bytes) else return false
    spec found = found + [at - @segments[i].size]
  }

  prove if text.size - at >= @segments[last].size and text.ends_with(@segments[last]) {
    @is_filled_as(text, found + [text.size - @segments[last].size])
  }

  text.size - at >= @segments[last].size and text.ends_with(@segments[last])
}

// Where the first `segment` at or after `from` ends.
fn find_end(text: [u8], from: Size, segment: [u8]) -> Size? {
  require from <= text.size
  claim if result is some(end) {
    from + segment.size <= end <= text.size and is_at(text, end - segment.size, segment)
  }

  claim every at: Int {
    if from <= at and is_at(text, at, segment) { result is some(end) and end <= at + segment.size }
  }

  prove every at: Int {
    if from <= at and is_at(text, at, segment) { appears_at(text[from..], segment, at - from) }
  }

  from + (try text[from..].find_bytes(segment)) + segment.size
}
