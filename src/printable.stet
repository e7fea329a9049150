// Text that can't control a terminal. Scripts, arguments and file names can all hold escape codes,
// so nothing else is printed.
import printf

// The ASCII and C1 control codes, the separators of lines, and the marks that reorder text.
spec fn is_control(code: Int) -> Bool {
  code is 0..=0x1f | 0x7f..=0x9f | 0x61c | 0x200e | 0x200f | 0x2028..=0x202e | 0x2066..=0x2069
}

pub spec fn is_harmless(bytes: [u8]) -> Bool {
  is_utf8(bytes) and every code in utf8_chars(bytes) { code == '\n' or not is_control(code) }
}

pub type Printable { pub readonly text: Text }
  claim is_harmless(@text)

pub fn Printable.new(lines: [Text]) -> Printable {
  var text = ""
  for line in lines {
    invariant is_harmless(text)

    shown = printf.replace_control_chars(line)
    prove every c in shown.chars.remaining() { not c.is_unsafe_to_print() }
    prove every c in shown.chars.remaining() { not is_control(Int(c)) }
    proof has_same_codes(shown)
    prove is_harmless(shown)
    text += shown
    prove is_harmless(text)
    text += "\n"
  }

  Printable { text }
}

proof fn has_same_codes(text: Str) {
  claim utf8_chars(text) == text.chars.remaining().map(c => Int(c))
}

expect Printable(["é\u{1b}[2J\n", "\u{9b}\u{202e}"]).text
  == "é\u{fffd}[2J\u{fffd}\n\u{fffd}\u{fffd}\n"
