// Each place where `name` is a whole word.
fn places_of(name: Str, text: Str) -> List<(Int, Int)> {
  padded = "-{text}-"
  var places = List<(Int, Int)>()
  for at in 0..text.size {
    if padded[at..].starts_with("-{name}-") { places.push((at, at + name.size)) }
  }

  places
}

test "a name is found just where it's a whole word that no longer name covers" {
  names = ["1", "11", "1-1", "1-11", "11-1-1"].filter(_ => each(true, false))
  items = names.map(name => "plots/{name}.dwg")
  for text in ["1", "111", "1-1", "11-1", "1-1-11", "1-11-1-1", "1--1-1", "11-1-11"] {
    all = names.flat_map(name => places_of(name, text))
    expected = names.filter(name => places_of(name, text).any(place => {
      all.all(other => other == place or other.0 > place.0 or other.1 < place.1)
    }))

    expect stems_in([copy text.bytes], items) == Set.of(expected.map(name => copy name.bytes))
  }
}
