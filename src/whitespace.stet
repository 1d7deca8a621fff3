// Removes the whitespace around an id, a time or a column's name.
//
// Whitespace is what `Str.is_blank` says it is, so it includes byte-order marks and zero-width
// spaces. Nobody can see those, and they'd make one entity into two.
import unicode

pub fn trim(text: Str) -> Str {
  claim utf8_chars(result) == without_blank_end(without_blank_start(utf8_chars(text)))
  claim result.size <= text.size

  unicode.trim(text)
}

// The rest defines the terms that the claims use. They see a text as its code points.

spec fn without_blank_start(chars: [Int]) -> [Int] {
  if chars.first() is some(n) and is_blank_char(n) {
    without_blank_start(chars[1..])
  } else {
    chars
  }
}

spec fn without_blank_end(chars: [Int]) -> [Int] {
  if chars.last() is some(n) and is_blank_char(n) {
    without_blank_end(chars[..chars.size - 1])
  } else {
    chars
  }
}
