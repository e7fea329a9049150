// Matches a command's text against its arguments, in every way that they could have come from it.
//
// The arguments are one text, with a zero byte after each. Unlike a Pattern, a template knows where
// an argument ends, so that `$options "$plot"` doesn't find plot 8 in 48.
part proofs/template

import ./read_fields { separator_bytes }
import ./words { Piece }

// What a gap holds. `variable` counts among the variables of one loop, and a trace is something
// that was made from one of them.
pub type Content = anything | value(variable: Size) | trace

pub type Token =
  | text(Text)
  | gap(Content, can_split: Bool)  // it stays inside one argument, unless it can split
  | split                          // ends the argument, if one has begun
  | text_or_split(Text)            // a character that may be in IFS
  | slash                          // one that may have been merged with the slash beside it

// There's a token for each piece. A glob can become several arguments, so its gaps can split.
pub fn tokens_of(pieces: [Piece], is_glob: Bool) -> List<Token> {
  pieces.map(piece => match piece {
    :text(text) => :text(text)
    :gap(none) => :gap(:anything, is_glob)
    :gap(some(:token(token))) => token
    :gap(some(part)) => :gap(:anything, part.can_split())
  })
}

pub fn has_value(tokens: [Token]) -> Bool { tokens.any(token => token is :gap(:value(_), _)) }

spec fn is_gap(can_split: Bool, text: [u8], from: Int, to: Int) -> Bool {
  0 <= from <= to <= text.size and (can_split or every at in from..to { text[at] != '\0' })
}

// Whether the token can stand for the text between two places.
pub spec fn spans(token: Token, text: [u8], from: Int, to: Int) -> Bool {
  if not 0 <= from <= to <= text.size { return false }
  is_split = (to == from + 1 and text[from] == '\0')
    or (from == to and (from == 0 or text[from - 1] == '\0'))
  match token {
    :text(known) => text[from..to] == known.bytes
    :gap(_, can_split) => is_gap(can_split, text, from, to)
    :split => is_split
    :text_or_split(known) => is_split or text[from..to] == known.bytes
    :slash => (to == from + 1 and text[from] == '/')
      or (from == to and (text.get(from - 1) == '/' or text.get(from) == '/'))
  }
}

// Whether each token can stand for the text between its cut and the next.
pub spec fn follow_cuts(tokens: [Token], text: [u8], cuts: [Size]) -> Bool {
  cuts.size == tokens.size + 1
    and every i in 0..tokens.size { spans(tokens[i], text, cuts[i], cuts[i + 1]) }
}

// Whether `cuts` shares out all of the text among the tokens.
pub spec fn is_cut_as(tokens: [Token], text: [u8], cuts: Cuts) -> Bool {
  follow_cuts(tokens, text, cuts.places)
    and cuts.places[0] == 0
    and cuts.places[tokens.size] == text.size
}

pub spec data Cuts { places: List<Size> }

// Places between the bytes of a text, in increasing order.
type Places = List<Size>

// The place before the zero byte that ends the argument which `at` is in.
fn argument_end(text: [u8], at: Size) -> Size {
  claim at <= result <= text.size and (result == text.size or text[result] == '\0')
  claim every i in at..result { text[i] != '\0' }

  at + text[at..].find_or_end('\0')
}

fn argument_start(text: [u8], at: Size) -> Size {
  claim result <= at <= text.size and (result == 0 or text[result - 1] == '\0')
  claim every i in result..at { text[i] != '\0' }

  (text[..at].find_last('\0') else -1) + 1
}

fn is_between_arguments(text: [u8], at: Size) -> Bool { at == 0 or text[at - 1] == '\0' }

fn merged(first: [Size], second: [Size]) -> Places {
  claim is_rising(result)
  claim every at: Size { result.has(at) == (first.has(at) or second.has(at)) }

  var places = (first + second).sorted()
  places.dedup()
  places
}

fn beside_slashes(text: [u8], places: [Size]) -> Places {
  places.filter(at => text.get(at - 1) == '/' or text.get(at) == '/')
}

fn after_text(known: Str, text: [u8], starts: [Size]) -> Places {
  proved require are_places(starts, text)
  claim are_places(result, text)
  claim every to in 0..=text.size {
    result.has(to)
      == (to >= known.size
        and starts.has(to - known.size)
        and text[to - known.size..to] == known.bytes)
  }

  starts.filter(at => text[at..].starts_with(known)).map(at => at + known.size)
}

fn after_gap(can_split: Bool, text: [u8], starts: [Size]) -> Places {
  proved require are_places(starts, text)
  claim are_places(result, text)
  claim every to in 0..=text.size {
    result.has(to) == any from in starts { is_gap(can_split, text, from, to) }
  }

  var ends = Places()
  for i, start in starts {
    // The last gap went as far as it could, so one that starts inside it adds nothing.
    invariant if ends.last() is some(last) {
      is_gap(can_split, text, starts[i - 1], last)
        and (last == text.size or (not can_split and text[last] == '\0'))
    }

    if ends.last() is some(last) and start <= last { continue }
    spec earlier = ends
    limit = if can_split { text.size } else { argument_end(text, start) }
    for at in start..limit + 1 {
      invariant are_places(ends, text)
        and (every end in ends { end < at })
        and (at == start or ends.last() == at - 1)
      invariant every to in 0..=text.size { ends.has(to) == (earlier.has(to) or start <= to < at) }

      ends.push(at)
    }
  }

  ends
}

// Where a token can end, if it begins at one of `starts`.
fn after(token: Token, text: [u8], starts: [Size]) -> Places {
  proved require are_places(starts, text)
  claim are_places(result, text)
  claim every to in 0..=text.size {
    result.has(to) == any from in starts { spans(token, text, from, to) }
  }

  match token {
    :text(known) => after_text(known, text, starts)
    :split => {
      merged(starts.filter(at => is_between_arguments(text, at)), after(:text("\0"), text, starts))
    }
    :text_or_split(known) => merged(after(:text(known), text, starts), after(:split, text, starts))
    :slash => merged(after(:text("/"), text, starts), beside_slashes(text, starts))
    :gap(_, can_split) => after_gap(can_split, text, starts)
  }
}

fn before_text(known: Str, text: [u8], ends: [Size]) -> Places {
  proved require are_places(ends, text)
  claim are_places(result, text)
  claim every from in 0..=text.size {
    result.has(from)
      == (from + known.size <= text.size
        and ends.has(from + known.size)
        and text[from..from + known.size] == known.bytes)
  }

  ends.filter(at => text[..at].ends_with(known)).map(at => at - known.size)
}

fn before_gap(can_split: Bool, text: [u8], ends: [Size]) -> Places {
  proved require are_places(ends, text)
  claim are_places(result, text)
  claim every from in 0..=text.size {
    result.has(from) == any to in ends { is_gap(can_split, text, from, to) }
  }

  var starts = Places()
  for i, end in reverse ends {
    invariant every from in 0..=text.size {
      starts.has(from) == any to in ends[i..] { is_gap(can_split, text, from, to) }
    }

    if starts.last() is some(last) and end >= last { continue }
    spec later = starts
    limit = if can_split { 0 } else { argument_start(text, end) }
    for at in reverse limit..end + 1 {
      invariant are_falling_places(starts, text)
        and (every start in starts { start >= at })
        and (at == end + 1 or starts.last() == at)
      invariant every from in 0..=text.size {
        starts.has(from) == (later.has(from) or at <= from <= end)
      }

      starts.push(at)
    }
  }

  starts.reversed()
}

// Where a token can begin, if it ends at one of `ends`.
fn before(token: Token, text: [u8], ends: [Size]) -> Places {
  proved require are_places(ends, text)
  claim are_places(result, text)
  claim every from in 0..=text.size {
    result.has(from) == any to in ends { spans(token, text, from, to) }
  }

  match token {
    :text(known) => before_text(known, text, ends)
    :split => {
      merged(ends.filter(at => is_between_arguments(text, at)), before(:text("\0"), text, ends))
    }
    :text_or_split(known) => merged(before(:text(known), text, ends), before(:split, text, ends))
    :slash => merged(before(:text("/"), text, ends), beside_slashes(text, ends))
    :gap(_, can_split) => before_gap(can_split, text, ends)
  }
}

pub fn matches(tokens: [Token], text: [u8]) -> Bool {
  claim result == any cuts: Cuts { is_cut_as(tokens, text, cuts) }

  var places: Places = [0]
  proof nothing_reaches(tokens, text)
  for i, token in tokens {
    invariant every to in 0..=text.size { places.has(to) == reaches(tokens[..i], text, to) }

    proof reaches_further(tokens, i, text)
    places = after(token, text, places)
  }

  places.last() == text.size
}

// Where one gap can begin and end, with anything in the others.
pub data Slot { starts: Places, ends: Places, can_split: Bool }

pub fn Slot.choices(self) -> Int { @starts.size * @ends.size }

// How far the gap can reach from `start`.
fn Slot.limit(self, text: [u8], start: Size) -> Size {
  if @can_split { text.size } else { argument_end(text, start) }
}

fn Slot.ends_between(self, first: Int, last: Int) -> [Size] {
  @ends[@ends.partition_point(at => at < first)..@ends.partition_point(at => at <= last)]
}

pub spec fn holds(token: Token, content: Content) -> Bool {
  token is :gap(held, _) and held == content
}

// One for each gap that holds `content`, from left to right.
pub fn slots(tokens: [Token], text: [u8], content: Content) -> List<Slot> {
  // However the text is shared out, each slot has the ends of such a gap.
  claim every cuts: Cuts {
    if is_cut_as(tokens, text, cuts) {
      every slot in result {
        any i, token in tokens {
          holds(token, content)
            and slot.starts.has(cuts.places[i])
            and slot.ends.has(cuts.places[i + 1])
        }
      }
    }
  }

  var found = List<Slot>(), places: Places = [0]
  spec var gaps: List<Size> = []
  for i, token in tokens {
    invariant are_places(places, text)
      and lists_gaps(gaps, tokens, content, i)
      and found.size == gaps.size
    invariant every cuts: Cuts {
      if is_cut_as(tokens, text, cuts) {
        places.has(cuts.places[i])
          and every k, gap in gaps { found[k].starts.has(cuts.places[gap]) }
      }
    }

    if token is :gap(held, can_split) and held == content {
      found.push(Slot { starts: places, ends: [], can_split })
      spec gaps = gaps + [i]
    }

    places = after(token, text, places)
  }

  var left = found.size
  places = [text.size]
  for i, token in reverse tokens {
    invariant every k, gap in gaps { (k < left) == (gap < i) }
    invariant every cuts: Cuts {
      if is_cut_as(tokens, text, cuts) {
        places.has(cuts.places[i]) and every k, gap in gaps {
          found[k].starts.has(cuts.places[gap])
            and (k < left or found[k].ends.has(cuts.places[gap + 1]))
        }
      }
    }

    if token is :gap(held, _) and held == content {
      left -= 1
      found[left].ends = places
    }

    places = before(token, text, places)
  }

  found
}

// The most that each trace can have held. It's once for each argument, unless the trace can split.
pub fn traces_in(tokens: [Token], text: [u8]) -> List<List<u8>> {
  var traces = List<List<u8>>()
  for slot in slots(tokens, text, :trace) {
    var limit = -1
    for start in slot.starts {
      if start <= limit { continue }
      limit = slot.limit(text, start)
      if slot.ends_between(start, limit).last() is some(end) { traces.push(text[start..end]) }
    }
  }

  traces
}

// For each argument, what the gap has if doubtful text goes to the gap on the left.
pub fn Slot.samples(self, text: [u8]) -> List<Text> {
  var samples = List<Text>(), done = text.size + 1
  for start in reverse @starts {
    if start >= done { continue }
    end = @ends_between(start, argument_end(text, start)).last() else continue
    samples.push(text[start..end].utf8_lossy())
    done = argument_start(text, start)
  }

  samples
}

// Splitting only touches blanks and punctuation, so it leaves a value with the same letters.
pub fn letters_of(text: [u8]) -> List<u8> {
  claim result == letters_in(text)

  text.filter(c => not separator_bytes.has(c))
}

// The letters of all that the gap can cover.
pub fn Slot.letters(self, text: [u8]) -> List<u8> {
  start = @starts.first() else return []
  letters_of(text[start..@ends_between(start, text.size).last() else start])
}

// The letters of each thing that the gap can hold, if there are as many as one of `counts`.
pub fn Slot.spellings(self, text: [u8], counts: Set<Size>) -> Set<List<u8>> {
  claim every start in @starts {
    every end in @ends {
      if start <= end <= text.size and counts.has(letters_of(text[start..end]).size) {
        result.has(letters_of(text[start..end]))
      }
    }
  }

  var letters = List<u8>(), counts_before: List<Size> = [0], found = Set<List<u8>>()
  for i, c in text {
    invariant letters == letters_in(text[..i]) and counts_before.size == i + 1

    if not separator_bytes.has(c) { letters.push(c) }
    counts_before.push(letters.size)
  }

  prove every start in 0..=text.size {
    every end in start..=text.size {
      counts_before[start] <= counts_before[end] <= letters.size
        and letters[counts_before[start]..counts_before[end]] == letters_in(text[start..end])
    }
  }

  ends = Set.of(@ends.map(at => counts_before[at]))
  starts = Set.of(@starts.map(at => counts_before[at]))
  for start in starts {
    invariant every done in starts {
      if not _rest.has(done) {
        every count in counts { is_found(found, letters, ends, done, count) }
      }
    }

    spec earlier = found
    for count in counts {
      invariant every spelling in earlier { found.has(spelling) }
      invariant every done in counts {
        if not _rest.has(done) { is_found(found, letters, ends, start, done) }
      }

      if ends.has(start + count) { found.add(letters[start..start + count]) }
    }
  }

  prove every start in @starts {
    every end in @ends {
      if start <= end <= text.size and counts.has(letters_in(text[start..end]).size) {
        found.has(letters_in(text[start..end]))
      }
    }
  } by {
    prove starts.has(counts_before[start]) and ends.has(counts_before[end])
    prove is_found(
      found,
      letters,
      ends,
      counts_before[start],
      counts_before[end] - counts_before[start],
    )
  }

  found
}

fn has_slash_in_argument(text: [u8]) -> Bool { text.has('/') and not text.has('\0') }

// The values that the gap can have and that `fits` accepts, or two of them if there are more. Spare
// slashes go to the gap on the left, as its folders. If `is_one_field`, the shell doesn't split the
// value or drop it, even where it's unquoted. Its letters have to be in each of `elsewhere`, which
// cuts the search short.
pub fn Slot.values(
  self,
  text: [u8],
  is_one_field: Bool,
  elsewhere: [List<u8>],
  fits: fn(Text) -> Bool,
) -> Set<Text> {
  var values = Set<Text>(), latest: (Size, Size)? = none
  for start in reverse @starts {
    if latest is some((later, _)) and has_slash_in_argument(text[start..later]) { continue }
    limit = if is_one_field { argument_end(text, start) } else { @limit(text, start) }
    ends = @ends_between(start, limit)
    count = ends.find_where(end => {
      elsewhere.any(letters => not letters.contains(letters_of(text[start..end])))
    }) else ends.size

    for end in reverse ends[..count] {
      if latest is some((_, later)) and end < later and has_slash_in_argument(text[end..later]) {
        continue
      }

      written = text[start..end].utf8() else continue
      value: Text = if @can_split { written.trim_chars("\0").replace("\0", " ") } else { written }
      if is_one_field and value.is_empty() { continue }
      if not values.has(value) and not fits(value) { continue }
      values.add(value)
      if values.size == 2 { return values }
      latest = (start, end)
    }
  }

  values
}
