// The word with angle brackets for each gap.
fn outline_of(take parts: List<Part>) -> Text {
  Word { parts }.pieces()
    .map(piece => match piece {
      :text(text) => text
      :gap(some(part)) => "<{Word { parts: [part] }.variable() else ""}>"
      :gap(none) => "<>"
    })
    .join("")
}

test "variables, globs, braces and home folders are gaps" {
  expect outline_of([:plain("a-"), :expansion("$\{plot}", true), :quoted(".pdf")]) == "a-<plot>.pdf"
  expect outline_of([:expansion("$\{plot%.dwg}", false)]) == "<>"
  expect outline_of([:plain("plots/*.dw?")]) == "plots/<>.dw<>"
  expect outline_of([:plain("~ann/plot[0-9].dwg")]) == "<>/plot<>.dwg"
  expect outline_of([:plain("x\{a,"), :quoted("b c"), :plain("}y")]) == "x<>y"
}

test "quoted and unpaired marks are just text" {
  expect outline_of([:quoted("*.dwg")]) == "*.dwg"
  for text in ["[", "]", "\{}", "a[b", "a]b[c"] {
    expect Word { parts: [:plain(text)] }.literal() == text
  }
}

test "a word is one argument unless it can split or be a glob" {
  expect Word { parts: [:plain("-o"), :expansion("$out", false)] }.is_one_argument()
  expect not Word { parts: [:expansion("$options", true)] }.is_one_argument()
  expect not Word { parts: [:plain("*.dwg")] }.is_one_argument()
  expect not Word { parts: [:plain("["), :quoted("a"), :plain("]")] }.is_one_argument()
}
