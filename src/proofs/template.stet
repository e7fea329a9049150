// Lemmas for the template's claims.
part of template

spec fn is_rising(places: [Size]) -> Bool {
  every i in 0..places.size {
    every j in i + 1..places.size { places[i] < places[j] }
  }
}

spec fn are_places(places: [Size], text: [u8]) -> Bool {
  is_rising(places) and every at in places { at <= text.size }
}

spec fn are_falling_places(places: [Size], text: [u8]) -> Bool {
  (every i in 0..places.size {
    every j in i + 1..places.size { places[i] > places[j] }
  }) and every at in places { at <= text.size }
}

// Whether the tokens can stand for the text as far as `to`.
spec fn reaches(tokens: [Token], text: [u8], to: Int) -> Bool {
  opaque

  any cuts: Cuts {
    follow_cuts(tokens, text, cuts.places)
      and cuts.places[0] == 0
      and cuts.places[tokens.size] == to
  }
}

proof fn nothing_reaches(tokens: [Token], text: [u8]) {
  claim every to in 0..=text.size { reaches(tokens[..0], text, to) == (to == 0) }

  reached_by(tokens[..0], text, Cuts { places: [0] })
}

proof fn reaches_further(tokens: [Token], i: Size, text: [u8]) {
  require i < tokens.size
  claim every to in 0..=text.size {
    reaches(tokens[..i + 1], text, to) == any from in 0..=text.size {
      reaches(tokens[..i], text, from) and spans(tokens[i], text, from, to)
    }
  }

  prove every to: Size, cuts: Cuts {
    if follow_cuts(tokens[..i], text, cuts.places)
        and cuts.places[0] == 0
        and spans(tokens[i], text, cuts.places[i], to) {
      reaches(tokens[..i + 1], text, to)
    }
  } by {
    reached_by(tokens[..i + 1], text, Cuts { places: cuts.places + [to] })
  }

  prove every cuts: Cuts {
    if follow_cuts(tokens[..i + 1], text, cuts.places) and cuts.places[0] == 0 {
      reaches(tokens[..i], text, cuts.places[i])
    }
  } by {
    reached_by(tokens[..i], text, Cuts { places: cuts.places[..i + 1] })
  }
}

proof fn reached_by(tokens: [Token], text: [u8], cuts: Cuts) {
  require follow_cuts(tokens, text, cuts.places) and cuts.places[0] == 0
  claim reaches(tokens, text, cuts.places[tokens.size])
}

// Whether `gaps` has the index of each gap before `end` that holds `content`, in order.
spec fn lists_gaps(gaps: [Size], tokens: [Token], content: Content, end: Size) -> Bool {
  end <= tokens.size
    and is_rising(gaps)
    and (every gap in gaps { gap < end and holds(tokens[gap], content) })
    and every i in 0..end {
      if holds(tokens[i], content) { gaps.has(i) }
    }
}

spec fn letters_in(text: [u8]) -> [u8] { text.filter(c => not separator_bytes.has(c)) }

spec fn is_found(
  found: Set<List<u8>>,
  letters: [u8],
  ends: Set<Size>,
  start: Size,
  count: Size,
) -> Bool {
  if start + count <= letters.size and ends.has(start + count) {
    found.has(letters[start..start + count])
  }
}
