// A star stays in its argument, a plus sign can split, a comma is a split and a bar is a zero byte.
fn template_of(pattern: Str) -> List<Token> {
  pattern.char_list().map(c => match c {
    'P' => :gap(:value(0), false)
    '*' => :gap(:anything, false)
    '+' => :gap(:anything, true)
    ',' => :split
    '|' => :text("\0")
    else => :text("{c}")
  })
}

fn is_match(pattern: Str, text: Str) -> Bool {
  matches(template_of(pattern), text.replace("|", "\0"))
}

test is_match {
  "a*|", "abc|"       => true
  "a*|", "ab|c|"      => false
  "a+,", "ab|c|"      => true
  "+,8|+,", "50|48|"  => false
  "+,48|+,", "50|48|" => true
  "+,7,*|", "5|7|"    => false
  "a|+,+,b|", "a|b|"  => true
}

test "a slot has just the places that let the rest match" {
  pattern = [0; 4].map(_ => each("a", "*", "+", ",", "|"))
  (left, right) = (pattern[..2].join(""), pattern[2..].join(""))
  for text in ["a|", "aa|a|", "|ab|", "a|a|a|"] {
    slot = slots(template_of("{left}P{right}"), text.replace("|", "\0"), :value(0))[0]
    for at in 0..=text.size {
      expect slot.starts.has(at) == is_match(left, text[..at])
      expect slot.ends.has(at) == is_match(text[..at] + right, text)
    }

    expect slot.starts.is_sorted() and slot.ends.is_sorted()
  }
}
