// What the proofs about codes need to know of `unicode.trim`.
import unicode

pub proof fn trim_adds_no_character(text: Str) {
  claim every n in utf8_chars(unicode.trim(text)) { utf8_chars(text).has(n) }

  trimmed = unicode.trim(text)
  prove every from in 0..=text.size - trimmed.size {
    if trimmed.bytes == text.bytes[from..from + trimmed.size] {
      every n in utf8_chars(trimmed) { utf8_chars(text).has(n) }
    }
  } by {
    part_adds_no_character(text, trimmed, from)
  }
}

proof fn part_adds_no_character(whole: Str, part: Str, from: Int) {
  require 0 <= from <= whole.size - part.size, part.bytes == whole.bytes[from..from + part.size]
  claim every n in utf8_chars(part) { utf8_chars(whole).has(n) }

  if not part.is_empty() {
    prove whole.bytes[from] == part.bytes[0]
    prove whole.is_boundary(from)
    utf8_chars_cut(whole, from)
    prove whole.bytes[from..] == part.bytes + whole.bytes[from + part.size..]
    utf8_chars_join(part, whole.bytes[from + part.size..])
  }
}
